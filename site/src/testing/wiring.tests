// Helpers with which the tests write down a desk.
import ../rules/catalog { Laptop, Monitor, Part }
import ../rules/desk { Desk, Device, Jack, Link, Piece, Screen }

// A piece on the way to a screen, with the indexes of the ports that the picture uses.
pub data Hop { piece: Piece, enters: Int, leaves: Int }

pub fn via(part: Part, out: Int = 1, serial: Int = 0) -> Hop {
  Hop { piece: Piece { part, serial }, enters: 0, leaves: out }
}

pub fn backward(part: Part) -> Hop { Hop { piece: Piece { part }, enters: 1, leaves: 0 } }

// Adds a screen, wired from the laptop's port `from` to its own port `to`. Ports go by label, and a
// `from` of "" leaves the first piece loose.
pub fn wire(edit desk: Desk, from: Str, hops: [Hop], monitor: Monitor, to: Str) {
  (so_far, open) = through(desk.laptop, from, hops)
  socket = labeled(:screen(desk.screens.size, monitor), to) else panic("no such socket")
  chain = if open is some(jack) { so_far + [Link { from: jack, to: socket }] } else { so_far }
  desk.screens.push(Screen { monitor, chain })
}

// Adds a dock with no screen, which is the last of the hops.
pub fn park(edit desk: Desk, from: Str, hops: [Hop]) {
  desk.parked.push(through(desk.laptop, from, hops).0)
}

// The links as far as the last hop, and the port by which it's left.
fn through(laptop: Laptop, from: Str, hops: [Hop]) -> (List<Link>, Jack?) {
  var chain = List<Link>()
  var open = labeled(:laptop(laptop), from)
  for hop in hops {
    device = Device.piece(hop.piece)
    if open is some(jack) {
      chain.push(Link { from: jack, to: Jack { device, index: hop.enters } })
    }

    open = Jack { device, index: hop.leaves }
  }

  (chain, open)
}

fn labeled(device: Device, label: Str) -> Jack? {
  found = device.jacks().first_where(jack => jack.port().label == label)
  if found is none and label != "" { panic("{device.name()} has no {label}") }
  found
}

pub fn one_screen(laptop: Laptop, from: Str, hops: [Hop], monitor: Monitor, to: Str) -> Desk {
  var desk = Desk { laptop }
  wire(edit desk, from, hops, monitor, to)
  desk
}

// Two screens on the DisplayPort and HDMI sockets of a Harbor dock.
pub fn docked(laptop: Laptop, from: Str, first: Monitor, second: Monitor) -> Desk {
  var desk = one_screen(laptop, from, [via(:harbor), via(:dp)], first, "DisplayPort")
  wire(edit desk, from, [via(:harbor, out: 2), via(:hdmi)], second, "HDMI")
  desk
}
