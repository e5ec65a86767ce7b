// Takes out the splitters and hubs that have nothing left to split.
import ./desk { Desk, Device, Link, Screen }

spec fn feeds(screen: Screen, device: Device) -> Bool {
  any link in screen.chain { link.from.device == device }
}

spec fn has_nothing_to_split(desk: Desk, device: Device) -> Bool {
  device is :piece(piece)
    and (piece.part == :splitter or piece.part == :dp_hub)
    and desk.screens.count(screen => feeds(screen, device)) == 1
}

pub spec fn has_no_lone_splitter(desk: Desk) -> Bool {
  every device: Device { not has_nothing_to_split(desk, device) }
}

fn is_lone_splitter(desk: Desk, device: Device) -> Bool {
  claim result == has_nothing_to_split(desk, device)

  device is :piece(piece)
    and piece.part.role == :only_splits
    and desk.screens.count(screen => screen.chain.any(link => link.from.device == device)) == 1
}

// What was plugged into each one goes into the socket that it was in. No chain may be loose.
pub fn without_lone_splitters(desk: Desk) -> Desk {
  claim has_no_lone_splitter(result)
  claim if has_no_lone_splitter(desk) { result == desk }

  // No screen loses any other piece, or gains one that would have to be fetched or bought.
  claim result.screens.size == desk.screens.size and result.parked == desk.parked
  claim every number, screen in desk.screens {
    every device: Device {
      feeds(result.screens[number], device)
        == (feeds(screen, device) and not has_nothing_to_split(desk, device))
    }
  }

  screens = desk.screens.map(screen => Screen { ..screen, chain: shortened(desk, screen.chain) })
  prove every device: Device {
    fed = desk.screens.count(screen => feeds(screen, device))
    screens.count(screen => feeds(screen, device))
      == if has_nothing_to_split(desk, device) { 0 } else { fed }
  }

  Desk { ..desk, screens }
}

fn shortened(desk: Desk, chain: [Link]) -> List<Link> {
  claim if has_no_lone_splitter(desk) { result == chain }
  claim result.map(link => link.from)
    == chain.map(link => link.from).filter(jack => not has_nothing_to_split(desk, jack.device))

  var links = List<Link>()
  for link in chain {
    if is_lone_splitter(desk, link.from.device) {
      links[links.size - 1].to = link.to
    } else {
      links.push(link)
    }
  }

  links
}
