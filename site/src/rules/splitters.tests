import ../testing/generators { crowded_desk, tangled_desk }
import ../testing/wiring { one_screen, via, wire }
import ./arrangement { Arrangement }
import ./catalog { Part }

test "a hub and a row of splitters all come out, and the adapter between them stays" {
  hops = [
    via(:dp_hub),
    via(:dp_hdmi_adapter),
    via(:splitter),
    via(:splitter, serial: 1),
    via(:hdmi),
  ]
  expect without_lone_splitters(one_screen(:dodo, "DisplayPort", hops, :clerk, "HDMI"))
    == one_screen(:dodo, "DisplayPort", [via(:dp_hdmi_adapter), via(:hdmi)], :clerk, "HDMI")
}

test "a hub with two screens stays, and one behind it with one screen comes out" {
  var kept = one_screen(:dodo, "DisplayPort", [via(:dp_hub), via(:dp)], :clerk, "DisplayPort")
  var desk = copy kept
  (hub, cable) = (via(:dp_hub, out: 2), via(:dp, serial: 1))
  wire(edit desk, "DisplayPort", [hub, via(:dp_hub, serial: 1), cable], :clerk, "DisplayPort")
  wire(edit kept, "DisplayPort", [hub, cable], :clerk, "DisplayPort")
  expect without_lone_splitters(desk) == kept
}

test "a dock stays with one screen, and so does the Pebble" {
  dock = each(via(:pebble), via(:harbor, out: 2), via(:beacon, out: 2))
  desk = one_screen(:heron, "left USB-C", [dock, via(:hdmi)], :clerk, "HDMI")
  expect without_lone_splitters(desk) == desk
}

test "the parts that come out are just those whose neighbors always fit each other" {
  for part in Part.all {
    ports = part.ports()
    expect (part.role == :only_splits) == ports[1..].all(port => port.fits(ports[0]))
  }
}

test "a wiring that works still does without its lone splitters, and gains no piece" {
  set_time_limit(120s)
  var changed = 0
  for seed in 0..1000 {
    for whole in [crowded_desk(u16(seed)), tangled_desk(u16(seed), 1 + seed % 12)] {
      desk = Desk { ..whole, screens: whole.screens[..min(whole.screens.size, 1 + seed % 3)] }
      if Arrangement.of(desk) is none { continue }
      plain = without_lone_splitters(desk)
      expect Arrangement.of(plain) is not none
      expect plain.pieces().all(piece => desk.pieces().has(piece))
      changed += Int(plain != desk)
    }
  }

  expect changed >= 30
}
