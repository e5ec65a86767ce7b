// Generated desks with long runs of splitters, hubs and adapters. Those give the search the most
// ways to rearrange what's there, and the other generators seldom make them.
import random
import ./catalog { Laptop, Monitor, Part }
import ./crowded { pick }
import ./desk { Desk, Device, Link, Piece, Screen, max_pieces, max_screens }

// Three screens, with up to `most_boxes` pieces on the desk that aren't cables.
pub fn tangled_desk(seed: u16, most_boxes: Int) -> Desk {
  var rng = random.new(Int(seed))
  var desk = Desk { laptop: Laptop.all[rng.below(Laptop.all.size)] }
  while desk.screens.size < max_screens {
    desk.screens.push(next_screen(desk, most_boxes, edit rng) else continue)
  }

  desk
}

// Returns none at a dead end. The chain begins at a free socket, or else at a loose piece.
fn next_screen(desk: Desk, most_boxes: Int, edit rng: random.Rng) -> Screen? {
  monitor = try pick(Monitor.all, edit rng)
  var open = if rng.below(3) == 0 { none } else { pick(desk.free_outputs(), edit rng) }
  var chain = if open is some(jack) { desk.chain_to(jack.device) } else { [] }
  var used = desk.pieces()
  loop {
    has_room = chain.size < max_pieces - 1 and used.count(it => is_box(it.part)) < most_boxes
    wants_box = has_room and rng.below(6) > 0
    fitting = Part.all.filter(part => {
      is_box(part) == wants_box and (open.map(jack => part.ports()[0].fits(jack.port())) else true)
    })

    part = try pick(fitting, edit rng)
    piece = Piece { part, serial: used.count(it => it.part == part) }
    jacks = Device.piece(piece).jacks()
    used.push(piece)
    if open is some(from) { chain.push(Link { from, to: jacks[0] }) }
    exit = try pick(jacks[1..], edit rng)
    open = exit
    if wants_box { continue }

    sockets = Device.screen(desk.screens.size, monitor).jacks()
    to = try pick(sockets.filter(it => it.port().fits(exit.port())), edit rng)
    chain.push(Link { from: exit, to })
    pieces = chain.count(link => link.from.device is :piece(_))
    return if pieces <= max_pieces { Screen { monitor, chain } } else { none }
  }
}

fn is_box(part: Part) -> Bool { part.kind != :cable }
