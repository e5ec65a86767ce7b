import ./catalog { Part }
import ./desk { Desk }

fn taking(part: Part) -> Movements { Movements { taken: [part], bought: [], returned: [] } }

fn numbered(number: Int) -> Ticket { Ticket("{number}", :blank, Desk { laptop: :heron }) }

test "the 100 tickets that were opened last keep their first fixes" {
  var fixes = FirstFixes {}
  for number in 0..100 { fixes.open(numbered(number), taking(:hdmi)) }
  fixes.open(numbered(0), taking(:dp))
  expect fixes.of(numbered(0)) == taking(:hdmi) and fixes.of(numbered(1)) == taking(:hdmi)
  fixes.open(numbered(100), taking(:dp))
  expect fixes.of(numbered(0)) == taking(:hdmi)
    and fixes.of(numbered(1)) is none
    and fixes.of(numbered(2)) is not none
}

test "a ticket whose fix was forgotten takes the next one that's shown" {
  var fixes = FirstFixes {}
  fixes.open(numbered(1), taking(:hdmi))
  expect fixes.forget(numbered(1)) == taking(:hdmi) and fixes.of(numbered(1)) is none
  fixes.open(numbered(1), taking(:dp))
  expect fixes.of(numbered(1)) == taking(:dp)
  expect fixes.replace(numbered(2), taking(:dp)) is none and fixes.of(numbered(2)) is none
}

test "reopening a ticket brings back its first fix, even if it was pushed out or given another" {
  var fixes = FirstFixes {}
  fixes.open(numbered(0), taking(:hdmi))
  forgotten = fixes.forget(numbered(0)) else panic("it had one")
  if each("pushed out", "given another") == "pushed out" {
    for number in 1..=100 { fixes.open(numbered(number), taking(:dp)) }
  } else {
    fixes.set_if_forgotten(numbered(0), taking(:dp))
    expect fixes.of(numbered(0)) == taking(:dp)
  }

  fixes.reopen(numbered(0), forgotten)
  expect fixes.of(numbered(0)) == taking(:hdmi)
}
