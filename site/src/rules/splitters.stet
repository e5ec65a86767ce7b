// Takes out the splitters and hubs that have nothing left to split.
import ./desk { Desk, Device, Link, Screen }

// The Pebble isn't one of these, since what's plugged into it wouldn't fit the socket that it's in.
fn only_splits(device: Device) -> Bool {
  device is :piece(piece) and piece.part is :splitter | :dp_hub
}

fn is_lone_splitter(desk: Desk, device: Device) -> Bool {
  only_splits(device)
    and desk.screens.count(screen => screen.chain.any(link => link.from.device == device)) == 1
}

// What was plugged into each one goes into the socket that it was in. No chain may be loose.
pub fn without_lone_splitters(desk: Desk) -> Desk {
  screens = desk.screens.map(screen => Screen { ..screen, chain: shortened(desk, screen.chain) })
  Desk { ..desk, screens }
}

fn shortened(desk: Desk, chain: [Link]) -> List<Link> {
  var links = List<Link>()
  for link in chain {
    if is_lone_splitter(desk, link.from.device) {
      links[links.size - 1].to = link.to
    } else {
      links.push(link)
    }
  }

  links
}
