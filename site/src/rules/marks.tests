import ../testing/generators { desks_from, marks_from }
import ../testing/wiring { docked, one_screen, via, wire }

fn reread(words: Str) -> Text {
  write_marks(read_marks(words, docked(:heron, "left USB-C", :draft, :draft)))
}

test "any piece can be broken, a USB-C dock can stay, and a free socket can be taken" {
  var desk = one_screen(:osprey, "USB-C", [via(:harbor), via(:dp_hub), via(:dp)], :clerk, "HDMI")
  wire(edit desk, "USB-A", [via(:spark), via(:splitter), via(:hdmi)], :clerk, "HDMI")
  wire(edit desk, "", [via(:harbor, serial: 1), via(:dp, serial: 1)], :clerk, "DisplayPort")
  expect offered(desk).map(mark => mark.word()) == [
    "broken-harbor", "broken-dp_hub", "broken-dp", "broken-spark", "broken-splitter", "broken-hdmi",
    "broken-harbor-2", "broken-dp-2", "stays-harbor", "stays-harbor-2", "taken-2", "taken-3",
  ]
}

test "a mark that doesn't fit the desk is ignored, and the ones after it are kept" {
  expect reread("") == ""
  expect reread("taken-1.broken-vga.taken-2.stays-dp..broken-hdmi-2.taken-5.toaster.broken-dp")
    == "taken-2.broken-dp"
}

test "a dock is never both broken and staying, and no mark is there twice" {
  expect reread("stays-harbor.broken-dp.broken-harbor") == "broken-dp.broken-harbor"
  expect reread("broken-harbor.taken-2.stays-harbor") == "taken-2.stays-harbor"
  expect reread("taken-2.taken-3.taken-2") == "taken-3.taken-2"
}

test "marks read back as they were written" (seed: u16) {
  desk = each(desks_from(seed))
  marks = marks_from(seed, desk, odds: 2)
  expect read_marks(write_marks(marks), desk) == marks
}
