import ../testing/wiring { Hop, backward, docked, one_screen, park, via, wire }

fn is_accepted(desk: Desk) -> Bool { Arrangement.of(desk) is not none }

test "a cable has to fit at both ends, and be plugged in" {
  expect is_accepted(one_screen(:heron, "HDMI", [via(:hdmi)], :clerk, "HDMI"))
  expect not is_accepted(one_screen(:heron, "HDMI", [via(:hdmi)], :clerk, "DisplayPort"))
  expect not is_accepted(one_screen(:heron, "HDMI", [], :clerk, "HDMI"))
  expect not is_accepted(one_screen(:heron, "", [via(:hdmi)], :clerk, "HDMI"))
}

test "only a two-way cable may be turned round" {
  expect is_accepted(one_screen(:heron, "HDMI", [backward(:hdmi)], :clerk, "HDMI"))
  expect is_accepted(one_screen(:heron, "HDMI", [via(:hdmi_to_dp)], :clerk, "DisplayPort"))
  expect not is_accepted(one_screen(:heron, "HDMI", [backward(:dp_to_hdmi)], :clerk, "DisplayPort"))
}

test "two cables can't go in one socket" {
  var desk = one_screen(:heron, "HDMI", [via(:hdmi)], :clerk, "HDMI")
  wire(edit desk, "HDMI", [via(:hdmi, serial: 1)], :clerk, "HDMI")
  expect not is_accepted(desk)
}

test "screens on one dock share its 9.8 Gb/s" {
  expect is_accepted(docked(:heron, "left USB-C", :draft, :clerk))      // 5.6 + 3.2
  expect not is_accepted(docked(:heron, "left USB-C", :draft, :draft))  // 5.6 + 5.6
}

test "a dock is no use on a port that sends one picture" {
  expect not is_accepted(docked(:kestrel, "left USB-C", :clerk, :clerk))
}

test "a laptop draws only so many pictures, but USB graphics draws its own" {
  first = one_screen(:finch, "rear USB-C", [via(:c_to_dp)], :clerk, "DisplayPort")
  var direct = copy first, with_graphics = first
  wire(edit direct, "front USB-C", [via(:c_to_hdmi)], :clerk, "HDMI")
  wire(edit with_graphics, "front USB-C", [via(:beacon), via(:dp)], :clerk, "DisplayPort")
  expect not is_accepted(direct) and is_accepted(with_graphics)
}

test "a port without video feeds USB graphics, and nothing else" {
  expect is_accepted(one_screen(:heron, "USB-A", [via(:spark), via(:hdmi)], :draft, "HDMI"))
  expect not is_accepted(one_screen(:heron, "right USB-C", [via(:c_to_hdmi)], :draft, "HDMI"))
}

test "VGA is never sharp" {
  expect not is_accepted(one_screen(:dodo, "VGA", [via(:vga)], :ledger, "VGA"))
}

fn through_splitters(count: Size) -> Desk {
  splitters = List.filled_by(count, serial => via(:splitter, serial: serial))
  one_screen(:heron, "HDMI", splitters + [via(:hdmi)], :clerk, "HDMI")
}

test "a chain may have five pieces, but not six" {
  expect is_accepted(through_splitters(4))
  expect not is_accepted(through_splitters(5))
}

// The screen is on the left USB-C socket.
fn can_park(from: Str, hops: [Hop]) -> Bool {
  var desk = one_screen(:heron, "left USB-C", [via(:harbor), via(:dp)], :clerk, "DisplayPort")
  park(edit desk, from, hops)
  is_accepted(desk)
}

test "a dock with no screen needs no video, but its plugs have to fit, in a socket of its own" {
  expect can_park("right USB-C", [via(:pebble)])
  expect can_park("right USB-C", [via(:charging), via(:anchor)])
  expect not can_park("right USB-C", [via(:anchor)])
  expect not can_park("USB-A", [via(:pebble)])
  expect not can_park("left USB-C", [via(:pebble)])
  expect not can_park("", [via(:charging), via(:anchor)])
}

test "a dock that has a screen isn't parked as well" {
  expect not can_park("left USB-C", [via(:harbor)])
  expect not can_park("right USB-C", [via(:harbor)])
}
