// Generated desks whose screens compete. Few of those in traced.tests get two pictures through one
// dock, which is where a diagnosis is hardest.
import random
import ./catalog { Laptop, Monitor, Part }
import ./desk { Desk, Device, Link, Piece, Screen, max_pieces, max_screens }
import ./wiring { via, wire }

// Wires up to three screens outward from the laptop, mostly by way of the docks that are in use.
pub fn crowded_desk(seed: u16) -> Desk {
  var rng = random.new(Int(seed))
  var desk = Desk { laptop: Laptop.all[rng.below(Laptop.all.size)] }

  // Chance seldom puts a screen on the Anchor, which needs a lead of its own.
  port = desk.laptop.ports()[0]
  if port.shape == :usb_c and rng.below(4) == 0 {
    monitor = [Monitor.clerk, :draft, :vista][rng.below(3)]
    wire(edit desk, port.label, [via(:usb_c), via(:anchor), via(:dp)], monitor, "DisplayPort")
  }

  for _ in 0..40 {
    if desk.screens.size == max_screens { break }
    desk.screens.push(next_screen(desk, edit rng) else continue)
  }

  desk
}

// Returns none at a dead end.
fn next_screen(desk: Desk, edit rng: random.Rng) -> Screen? {
  monitor = Monitor.all[rng.below(Monitor.all.size)]
  sockets = Device.screen(desk.screens.size, monitor).jacks()
  free = desk.free_outputs()
  on_docks = free.filter(jack => jack.device is :piece(_))
  var open =
    try pick(if on_docks.is_empty() or rng.below(5) == 0 { free } else { on_docks }, edit rng)
  var chain = desk.chain_to(open.device), used = desk.pieces()
  loop {
    if pick(sockets.filter(it => it.port().fits(open.port())), edit rng) is some(to) {
      return Screen { monitor, chain: chain + [Link { from: open, to }] }
    }

    if chain.size >= max_pieces { return none }
    fitting = Part.all.filter(part => part.ports()[0].fits(open.port()))
    docks = fitting.filter(part => part.ports().size > 2)
    part = try pick(
      if docks.is_empty() or rng.below(chain.size + 2) > 0 { fitting } else { docks },
      edit rng,
    )
    piece = Piece { part, serial: used.count(it => it.part == part) }
    jacks = Device.piece(piece).jacks()
    used.push(piece)
    chain.push(Link { from: open, to: jacks[0] })
    open = try pick(jacks[1..], edit rng)
  }
}

pub fn pick<T: Copy>(choices: [T], edit rng: random.Rng) -> T? {
  if choices.is_empty() { none } else { choices[rng.below(choices.size)] }
}
