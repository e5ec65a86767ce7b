// The size of each monitor's picture, and what that asks of a link.
import ./catalog { Laptop, Monitor, Part }
import ./desk { Desk, Device, Jack, Link, Piece, max_pieces }
import ./ports { Resolution }

// A diagnosis goes by the monitors' native sizes, and a fix by their planned ones. The two differ
// only for a monitor that can never be sharp on its laptop.
pub type Sizing = native | planned

fn size_of(laptop: Laptop, monitor: Monitor, sizing: Sizing) -> Resolution {
  match sizing {
    :native => monitor.native
    :planned => planned_size(laptop, monitor)
  }
}

// What the screens that share a link need of it.
pub fn need_on(desk: Desk, link: Link, sizing: Sizing) -> Int {
  desk.screens.sum(screen => {
    if screen.chain.has(link) { size_of(desk.laptop, screen.monitor, sizing).rate } else { 0 }
  })
}

pub type Lack = video | pictures | bandwidth

// The gravest thing that a link lacks, if it can't give each of its screens a picture of its own. A
// diagram draws such a link red.
pub fn lack_on(desk: Desk, link: Link, sizing: Sizing) -> Lack? {
  if desk.screens_on(link) == 0 { return none }
  if link.rate() == 0 { return :video }
  if desk.screens_on(link) > link.pictures() { return :pictures }
  if need_on(desk, link, sizing) > link.rate() { :bandwidth } else { none }
}

// The monitors that can never be sharp on this desk's laptop, each model once.
pub fn lowered_monitors(desk: Desk) -> List<Monitor> {
  Monitor.all.filter(monitor => {
    planned_size(desk.laptop, monitor) != monitor.native
      and desk.screens.any(it => it.monitor == monitor)
  })
}

const planned_sizes =
  Laptop.all.map(laptop => Monitor.all.map(monitor => largest_size(laptop, monitor)))

// It's the native size, unless nothing in the catalog gets that from this laptop, even to this
// monitor alone and with no marks. Then it's the largest size that can reach it.
pub fn planned_size(laptop: Laptop, monitor: Monitor) -> Resolution {
  claim result.rate <= monitor.native.rate

  // Nobody is given a lower size needlessly: nothing that plugs into the laptop carries a larger
  // one.
  claim every size: Resolution {
    if result.rate < size.rate <= monitor.native.rate {
      every link: Link {
        if link.from.device == :laptop(laptop) and link.from.port().fits(link.to.port()) {
          link.rate() < size.rate
        }
      }
    }
  }

  planned_sizes[Int(laptop)][Int(monitor)]
}

fn largest_size(laptop: Laptop, monitor: Monitor) -> Resolution {
  Resolution.all.last_where(
    size => size.rate <= monitor.native.rate and can_reach(laptop, monitor, size)
  ) else monitor.native
}

// Follows a picture outward from the laptop, a piece at a time, by every way that it can go.
fn can_reach(laptop: Laptop, monitor: Monitor, size: Resolution) -> Bool {
  sockets = Device.screen(0, monitor).jacks()
  ends = Part.all.flat_map(part => Device.piece(Piece { part }).jacks())
  var open = Device.laptop(laptop).jacks()
  for _ in 0..=max_pieces {
    if sockets.any(socket => can_enter(socket, open, size)) { return true }
    entered = ends.filter(end => can_enter(end, open, size))
    open = ends.filter(exit => entered.any(entry => entry.device == exit.device and entry != exit))
  }

  false
}

fn can_enter(to: Jack, open: [Jack], size: Resolution) -> Bool {
  to.port().flow != :output and to.port().shape != :vga and open.any(from => {
    from.port().fits(to.port()) and Link { from, to }.rate() >= size.rate
  })
}
