import ./ports { gigabits }

expect gigabits(125) == "12.5" and gigabits(40) == "4.0" and gigabits(0) == "0.0"

test "a plug fits a socket of its own shape, and nothing else" {
  plug = plug_in(:hdmi, 81)
  expect plug.fits(socket_out(:hdmi, 40))
  expect not plug.fits(socket_out(:display_port, 81))
  expect not plug.fits(plug)
}

test "a part has one port that faces the laptop, and the rest face the screens" {
  for part in Part.all {
    ends = part.ports()
    expect ends.size >= 2 and ends[0].flow != :output
    expect ends[1..].all(end => end.flow != :input)
    if ends.size > 2 { expect ends.all(end => end.flow != :either) }
  }
}

test "every monitor has a digital socket that's fast enough for it" {
  for monitor in Monitor.all {
    expect monitor.ports().any(port => port.shape != :vga and port.rate >= monitor.native.rate)
  }
}

test "the sockets of one device can be told apart by their labels" {
  devices = Laptop.all.map(it => it.ports())
    + Monitor.all.map(it => it.ports())
    + Part.all.map(it => it.ports())
  for ends in devices {
    labels = ends.filter(end => end.fitting == :socket).map(end => end.label)
    expect Set.of(labels).size == labels.size
  }
}

// This is what notices a new part that has been given no role.
test "every USB-C box with several outputs can stay, and every USB-C cable can be a dock's lead" {
  for part in Part.all {
    expect (part.role == :can_stay) == (part.outlets().size > 1 and part.inlet().shape == :usb_c)
    expect (part.role == :dock_lead)
      == part.ports().all(end => end.shape == :usb_c and end.fitting == :plug)
  }
}

// The search and the rule about a link's rate both count on this.
test "USB graphics fits no socket but a laptop's" {
  sockets = Part.all.flat_map(part => part.outlets())
  for part in Part.all.filter(it => it.kind == :graphics) {
    expect not sockets.any(socket => socket.fits(part.inlet()))
  }
}
