import ../rules/desk { Jack }
import ../rules/ports { gigabits }
import ../rules/sizes { need_on }
import ../testing/generators { desks_from }

// A piece is named for both ends of a cable or an adapter, and for a dock's lead.
fn subject(end: Jack) -> Text {
  name = end.device.name()
  if end.device is :piece(_) and (end.index == 0 or end.device.ports().size == 2) {
    return "The {name}"
  }

  owner = if end.device is :screen(_, _) { name } else { "The {name}" }
  "{owner}'s {end.port().label} {end.port().fitting.name}"
}

// Whether a line of the note says that this end has no more than the red link's label gives.
fn is_told(note: Str, end: Jack, rate: Int, pictures: Int, is_crowded: Bool) -> Bool {
  starts: List<Text> = if rate == 0 {
    ["carries no video."]
  } else if is_crowded {
    ["passes only {if pictures == 1 { "one picture" } else { "{pictures} pictures" }}."]
  } else {
    ["is too slow", "is too slow to share"].map(it => "{it}. It carries {gigabits(rate)} Gb/s")
  }

  starts.any(start => note.contains("\n- {subject(end)} {start}"))
}

test "the note names the weaker end of every red link, and says what it lacks" {
  set_time_limit(120s)
  var red = 0
  for desk in List.filled_by(1000, seed => u16(seed)).flat_map(desks_from) {
    note = write(Ticket("", :blank, desk), :no_fix(none))
    for link in desk.links() {
      (rate, pictures) = (link.rate(), link.pictures())
      is_crowded = desk.screens_on(link) > pictures
      if need_on(desk, link, :native) <= rate and not is_crowded { continue }
      expect [link.from, link.to].any(end => is_told(note, end, rate, pictures, is_crowded))
      red += 1
    }
  }

  expect red > 1000
}
