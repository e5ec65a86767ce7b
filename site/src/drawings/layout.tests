import ../testing/generators { desk_from, desks_from }
import ../testing/wiring { one_screen, park, via, wire }

test "screens that share a dock are side by side, with the dock between them" {
  var desk = one_screen(:osprey, "USB-C", [via(:harbor), via(:dp)], :clerk, "DisplayPort")
  wire(edit desk, "HDMI", [via(:premium_hdmi)], :clerk, "HDMI")
  wire(edit desk, "USB-C", [via(:harbor, out: 2), via(:hdmi)], :clerk, "HDMI")
  expect lay_out(desk).nodes.map(node => (node.device.name(), node.column, node.lane)) == [
    ("Osprey 16", 0, 1.0),
    ("Harbor dock", 1, 0.5),
    ("DisplayPort cable", 2, 0.0),
    ("Premium HDMI cable", 2, 2.0),
    ("HDMI cable", 2, 1.0),
    ("Screen 1", 3, 0.0),
    ("Screen 3", 3, 1.0),
    ("Screen 2", 3, 2.0),
  ]
}

test "a dock with no screen has a lane of its own, beside the screens'" {
  var desk = one_screen(:heron, "HDMI", [via(:hdmi)], :clerk, "HDMI")
  park(edit desk, "left USB-C", [via(:pebble)])
  park(edit desk, "right USB-C", [via(:charging), via(:anchor)])
  expect lay_out(desk).nodes.map(node => (node.device.name(), node.column, node.lane)) == [
    ("Heron 14", 0, 1.0),
    ("HDMI cable", 1, 0.0),
    ("Screen 1", 2, 0.0),
    ("Pebble travel hub", 2, 1.0),
    ("USB-C charging cable", 1, 2.0),
    ("Anchor Pro dock", 2, 2.0),
  ]
}

test "no two devices overlap, and every wire runs toward the screens" (seed: u16) {
  layout = lay_out(desk_from(seed))
  for at, node in layout.nodes {
    expect 0 <= node.column < layout.columns
    expect layout.nodes[..at].all(
      it => it.column != node.column or (it.lane - node.lane).abs() >= 1.0
    )
  }

  expect layout.wires.all(wire => wire.from.column < wire.to.column)
}

// A label is at most a lane wide, and fills the gap between two columns.
test "each label has a gap to itself, in the lane of the device that its link leads to" {
  for desk in List.filled_by(300, seed => u16(seed)).flat_map(desks_from) {
    wires = lay_out(desk).wires
    for at, wire in wires {
      (column, lane) = wire.label_place()
      expect F64(wire.from.column) < column < F64(wire.to.column) and lane == wire.to.lane
      for (other_column, other_lane) in wires[..at].map(other => other.label_place()) {
        expect (other_column - column).abs() >= 1.0 or (other_lane - lane).abs() >= 1.0
      }
    }
  }
}
