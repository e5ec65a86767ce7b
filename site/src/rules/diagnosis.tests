import ../testing/generators { crowded_desk, desk_from, desks_from, marks_from }
import ../testing/ledger { diagnose_by_ledger }
import ../testing/pictures { is_at_its_best }
import ../testing/wiring { backward, docked, one_screen, via, wire }
import ./arrangement { Arrangement }
import ./marks { read_marks }

// What the last screen shows, and the names of the devices that hold it back.
fn last_screen(desk: Desk) -> (Showing, List<Text>) {
  finding = diagnose(desk)[desk.screens.size - 1]
  (finding.showing, finding.limits.map(limit => limit.device().name()))
}

test "a good cable gives a sharp picture" {
  desk = one_screen(:heron, "HDMI", [via(:hdmi)], :draft, "HDMI")
  expect last_screen(desk) == (:own(:quad_hd), [])
  expect diagnose(desk)[0].symptom() is none
}

test "a screen is blank if its cable is missing, loose or backward" {
  expect last_screen(one_screen(:heron, "", [], :clerk, "HDMI")) == (:nothing, ["Screen 1"])
  loose = one_screen(:heron, "", [via(:c_hdmi_adapter), via(:hdmi)], :clerk, "HDMI")
  expect last_screen(loose) == (:nothing, ["USB-C-to-HDMI adapter"])
  turned =
    one_screen(:heron, "HDMI", [via(:hdmi), backward(:dp_hdmi_adapter)], :clerk, "DisplayPort")
  expect last_screen(turned) == (:nothing, ["DisplayPort-to-HDMI adapter"])
  expect diagnose(turned)[0].limits[0] is :backward(_)
}

test "a screen is blank behind a port or a cable that has no video" {
  data_port = one_screen(:heron, "right USB-C", [via(:usb_c)], :vista, "USB-C")
  expect last_screen(data_port) == (:nothing, ["Heron 14"])
  charging = one_screen(:heron, "left USB-C", [via(:charging)], :vista, "USB-C")
  expect last_screen(charging) == (:nothing, ["USB-C charging cable"])
}

test "the slowest piece sets the resolution, and those that are slow too come after it" {
  desk = one_screen(:dodo, "HDMI", [via(:thin_hdmi)], :vista, "HDMI 2")
  expect last_screen(desk) == (:own(:hd), ["Thin HDMI cable", "Dodo 15", "Screen 1"])
}

test "the second screen on a dock gets what the first leaves" {
  desk = docked(:heron, "left USB-C", :draft, :draft)
  expect diagnose(desk)[0].symptom() is none
  expect last_screen(desk) == (:own(:full_hd), ["Harbor dock"])
  expect diagnose(desk)[1].limits[0] is :too_slow(_, 56, :quad_hd)
}

test "a screen is blank if too little is left for even the smallest picture" {
  var desk =
    one_screen(:heron, "left USB-C", [via(:usb_c), via(:anchor), via(:dp)], :vista, "DisplayPort")
  wire(edit desk, "left USB-C", [via(:usb_c), via(:anchor, out: 3), via(:hdmi)], :clerk, "HDMI")
  expect last_screen(desk) == (:nothing, ["Heron 14"])  // 13.0 - 12.5 leaves 0.5.
}

test "a dock copies the picture when the laptop's port sends just one" {
  expect last_screen(docked(:kestrel, "left USB-C", :clerk, :clerk))
    == (:copy_of(0), ["Kestrel Pro"])
}

test "a splitter copies the screen that shares it, and not another on the same dock" {
  var desk = one_screen(:osprey, "USB-C", [via(:harbor), via(:dp)], :clerk, "DisplayPort")
  wire(edit desk, "USB-C", [via(:harbor, out: 2), via(:splitter), via(:hdmi)], :clerk, "HDMI")
  third = [via(:harbor, out: 2), via(:splitter, out: 2), via(:hdmi, serial: 1)]
  wire(edit desk, "USB-C", third, :clerk, "HDMI")
  expect last_screen(desk) == (:copy_of(1), ["HDMI splitter", "Harbor dock", "Harbor dock"])
}

test "a blank screen takes nothing from the next" {
  var desk = one_screen(:finch, "rear USB-C", [via(:charging)], :vista, "USB-C")
  wire(edit desk, "front USB-C", [via(:c_to_hdmi)], :clerk, "HDMI")
  expect last_screen(desk) == (:own(:full_hd), [])
}

test "a screen is blank once the laptop's chip has no picture left" {
  var desk = one_screen(:finch, "rear USB-C", [via(:usb_c)], :vista, "USB-C")
  wire(edit desk, "front USB-C", [via(:c_to_hdmi)], :clerk, "HDMI")
  expect diagnose(desk)[1] == Finding { showing: :nothing, limits: [:chip_is_busy(:finch)] }
}

test "VGA is blurry even at the right resolution" {
  desk = one_screen(:heron, "HDMI", [via(:hdmi_vga_adapter), via(:vga)], :ledger, "VGA")
  expect last_screen(desk) == (:own(:full_hd), ["VGA cable"])
  expect diagnose(desk)[0].symptom() == :blurry
}

test "a VGA cable is named even if it isn't the piece at the screen" {
  desk = one_screen(:dodo, "VGA", [via(:vga), backward(:hdmi_vga_adapter)], :clerk, "HDMI")
  expect last_screen(desk) == (:nothing, ["HDMI-to-VGA adapter", "VGA cable"])
  expect diagnose(desk) == diagnose_by_ledger(desk)
}

test "the diagnosis finds fault with just those desks that break a proved rule" (seed: u16) {
  desk = each(desk_from(seed), crowded_desk(seed))
  findings = diagnose(desk)
  expect is_at_its_best(desk) == (Arrangement.of(desk) is not none)
  expect findings.all(finding => (finding.symptom() is none) == finding.limits.is_empty())
}

test "each picture and each piece that's named agree with a slow diagnosis" (seed: u16) {
  desk = each(desks_from(seed))
  expect diagnose(desk) == diagnose_by_ledger(desk)
}

test "the diagnosis agrees with the slow one on 2,000 crowded desks, which have the hard cases" {
  set_time_limit(120s)
  var seen = List<Finding>()
  for seed in 0..2000 {
    desk = crowded_desk(u16(seed))
    findings = diagnose(desk)
    expect findings == diagnose_by_ledger(desk)
    seen += findings
  }

  for size in Resolution.all { expect seen.any(it => it.showing == :own(size)) }
  for other in 0..2 { expect seen.any(it => it.showing == :copy_of(other)) }
  squeezed = seen.filter(it => it.limits.first() is some(:too_slow(_, taken, _)) and taken > 0)
  expect squeezed.any(it => it.showing is :own(_)) and squeezed.any(it => it.showing == :nothing)
  expect seen.any(it => it.limits.first() is some(:chip_is_busy(_)))
  expect seen.any(it => it.limits.first() is some(:too_few_pictures(_, some(_))))
  expect seen.any(it => it.limits.last() is some(:overloaded(_, _)))
}

test "no link is said to pass more pictures, own or copied, than it can carry" {
  set_time_limit(120s)
  for desk in List.filled_by(1000, seed => u16(seed)).flat_map(desks_from) {
    findings = diagnose(desk)
    for link in desk.links() {
      var sizes = Map<Int, Resolution>()
      for number, screen in desk.screens {
        picture = findings[number].picture(number) else continue
        :own(size) = findings[picture].showing else panic("only a screen's own picture is copied")
        if screen.chain.has(link) { sizes[picture] = size }
      }

      expect sizes.size <= link.pictures()
      expect sizes.values().sum(size => Int(size.rate)) <= link.rate()
    }
  }
}

// The pieces that hold the first screen back, other than by being loose.
fn faulty_pieces(desk: Desk) -> Set<Device> {
  limits = diagnose(desk)[0].limits.filter(limit => limit is not :loose(_))
  Set.of(limits.map(limit => limit.device()).filter(device => device is :piece(_)))
}

test "plugging in a loose piece brings no new faulty piece to light" (seed: u16) {
  // The first screen is alone, since what the others need can turn the new link red.
  var plugged = each(desk_from(seed), crowded_desk(seed))
  plugged.screens.truncate(1)
  if plugged.screens[0].chain.first()?.from.device is not some(:laptop(_)) { return }

  var loose = copy plugged
  _ = loose.screens[0].chain.remove(0)
  expect faulty_pieces(loose) == faulty_pieces(plugged)
}

// What each screen shows with these marks, and its limits.
fn marked(desk: Desk, words: Str) -> List<Finding> {
  diagnose(desk, marks: read_marks(words, desk))
}

test "a screen behind a broken piece is blank, and leaves its bandwidth to the next" {
  findings = marked(docked(:heron, "left USB-C", :draft, :draft), "broken-dp")
  expect findings.map(it => it.showing) == [:nothing, :own(:quad_hd)]
  expect findings[0].limits is [:broken(Piece { part: :dp, .. }), :overloaded(_, _)]
  expect findings[1].limits.is_empty()
}

test "a screen behind a broken piece leaves its picture to the next, which is no longer a copy" {
  findings = marked(docked(:finch, "rear USB-C", :clerk, :clerk), "broken-dp")
  expect findings.map(it => it.showing) == [:nothing, :own(:full_hd)]
}

test "of several broken pieces, the one nearest the laptop comes first, ahead of a loose plug" {
  loose = one_screen(:heron, "", [via(:c_hdmi_adapter), via(:hdmi)], :clerk, "HDMI")
  expect marked(loose, "broken-hdmi.broken-c_hdmi_adapter")[0].limits
    is [:broken(Piece { part: :c_hdmi_adapter, .. }), :broken(Piece { part: :hdmi, .. }), :loose(_)]
}

test "with marks, the diagnosis agrees with the slow one, and only what's broken matters" {
  set_time_limit(120s)
  for seed in 0..1000 {
    for desk in desks_from(u16(seed)) {
      marks = marks_from(u16(seed), desk)
      findings = diagnose(desk, marks: marks)
      expect findings == diagnose_by_ledger(desk, marks: marks)
      expect findings == diagnose(desk, marks: marks.filter(mark => mark is :broken(_)))
    }
  }
}
