import ../testing/generators { crowded_desk, desk_from, marked_job }
import ./advice { advise }
import ./cupboard { Cupboard }
import ./desk { Device, Jack }
import ./plan { Job }
import ./ports { Shape }

// What someone at the desk sees of a link: whose plug is in which socket.
data Seated { plug: Device, socket: Jack }

fn seated(link: Link) -> Seated {
  if link.to.port().fitting == :socket {
    Seated { plug: link.from.device, socket: link.to }
  } else {
    Seated { plug: link.to.device, socket: link.from }
  }
}

fn has_free_plug(device: Device, shape: Shape, seats: [Seated]) -> Bool {
  seats.count(it => it.plug == device and it.socket.port().shape == shape)
    < device.ports().count(port => port.fitting == :plug and port.shape == shape)
}

fn follow_the_steps(job: Job) {
  present = job.present
  plan = advise(job) else return
  before = present.links().map(seated)
  var seats = copy before, plugged = 0
  for step in steps(present, plan.desk()) {
    match step {
      :remove(piece) => seats.retain(it => not [it.plug, it.socket.device].has(:piece(piece)))
      :unplug(link) => _ = seats.remove(seats.find(seated(link)) else panic("it isn't plugged in"))
      :plug(link) => {
        seat = seated(link)
        expect not before.has(seat)
        expect not seats.any(it => it.socket == seat.socket)
        expect has_free_plug(seat.plug, seat.socket.port().shape, seats)
        seats.push(seat)
        plugged += 1
      }
    }
  }

  wanted = plan.desk().links().map(seated)
  expect seats.size == wanted.size and wanted.all(seat => seats.has(seat))
  expect plugged == plan.cost.new_links
}

test "the steps lead to the advised desk, use no port that's taken, and redo no plug" (seed: u16) {
  set_time_limit(120s)
  follow_the_steps(Job(desk_from(seed), Cupboard.usual()))
}

test "the steps lead to the advised desk, on 300 desks with a cable in a backward adapter" {
  set_time_limit(120s)
  var left = 300
  for seed in 0..=u16.max_value() {
    present = desk_from(seed)
    if not present.links()
        .any(link => link.to.port().flow == :output and link.to.port().fitting == :socket) {
      continue
    }

    follow_the_steps(Job(present, Cupboard.usual()))
    left -= 1
    if left == 0 { break }
  }

  expect left == 0
}

test "the steps lead to the advised desk, on 300 desks with marks" {
  set_time_limit(120s)
  for seed in 0..300 {
    follow_the_steps(marked_job(u16(seed), crowded_desk(u16(seed)), Cupboard.usual()))
  }
}
