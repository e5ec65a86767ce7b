// The size that a fix gives each monitor.
import ./catalog { Laptop, Monitor, Part }
import ./desk { Device, Jack, Link, Piece, max_pieces }
import ./ports { Resolution }

const planned_sizes =
  Laptop.all.map(laptop => Monitor.all.map(monitor => largest_size(laptop, monitor)))

// It's the native size, unless nothing in the catalog gets that from this laptop, even to this
// monitor alone and with no marks. Then it's the largest size that can reach it.
pub fn planned_size(laptop: Laptop, monitor: Monitor) -> Resolution {
  claim result.rate <= monitor.native.rate

  // Nobody is given a lower size needlessly: nothing that plugs into the laptop carries a larger
  // one.
  claim every size: Resolution {
    if result.rate < size.rate <= monitor.native.rate {
      every link: Link {
        if link.from.device == :laptop(laptop) and link.from.port().fits(link.to.port()) {
          link.rate() < size.rate
        }
      }
    }
  }

  planned_sizes[Int(laptop)][Int(monitor)]
}

fn largest_size(laptop: Laptop, monitor: Monitor) -> Resolution {
  Resolution.all.last_where(
    size => size.rate <= monitor.native.rate and can_reach(laptop, monitor, size)
  ) else monitor.native
}

// Follows a picture outward from the laptop, a piece at a time, by every way that it can go.
fn can_reach(laptop: Laptop, monitor: Monitor, size: Resolution) -> Bool {
  sockets = Device.screen(0, monitor).jacks()
  ends = Part.all.flat_map(part => Device.piece(Piece { part }).jacks())
  var open = Device.laptop(laptop).jacks()
  for _ in 0..=max_pieces {
    if sockets.any(socket => can_enter(socket, open, size)) { return true }
    entered = ends.filter(end => can_enter(end, open, size))
    open = ends.filter(exit => entered.any(entry => entry.device == exit.device and entry != exit))
  }

  false
}

fn can_enter(to: Jack, open: [Jack], size: Resolution) -> Bool {
  to.port().flow != :output and to.port().shape != :vga and open.any(from => {
    from.port().fits(to.port()) and Link { from, to }.rate() >= size.rate
  })
}
