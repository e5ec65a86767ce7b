// Desks, marks and jobs that are made from a seed.
import random
import ../rules/catalog { Laptop, Monitor, Part }
import ../rules/cupboard { Cupboard }
import ../rules/desk { Desk, Device, Link, Piece, Screen, max_pieces, max_screens }
import ../rules/interview { Answer, Interview }
import ../rules/marks { Mark, offered, with_mark }
import ../rules/plan { Job }
import ./wiring { via, wire }

// Desks of each kind that the tests can generate.
pub fn desks_from(seed: u16) -> List<Desk> {
  [desk_from(seed), crowded_desk(seed), tangled_desk(seed, 1 + Int(seed) % 6)]
}

// Answers every question at random. It leans toward the laptop and the docks that are known
// already, so that most chains reach the laptop, and many are shared.
pub fn interview_from(seed: u16) -> Interview {
  var interview = Interview.read("")
  var rng = random.new(Int(seed))
  while interview.question != :finished {
    choices = interview.choices()
    is_tracing = interview.question is :next_device(_)
    known = choices.filter(answer => is_known(interview, answer))
    pool = if is_tracing and not known.is_empty() and rng.below(3) > 0 { known } else { choices }
    interview = Interview.read(interview.address_after(pool[rng.below(pool.size)]))
  }

  interview
}

fn is_known(interview: Interview, answer: Answer) -> Bool {
  match answer {
    :device(:piece(piece)) => interview.desk.pieces().has(piece)
    :device(_) => true
    else => false
  }
}

pub fn desk_from(seed: u16) -> Desk { interview_from(seed).desk }

// Wires up to three screens outward from the laptop, mostly by way of the docks that are in use.
// Few traced desks get two pictures through one dock, which is where a diagnosis is hardest.
pub fn crowded_desk(seed: u16) -> Desk {
  var rng = random.new(Int(seed))
  var desk = Desk { laptop: Laptop.all[rng.below(Laptop.all.size)] }

  // Chance seldom puts a screen on the Anchor, which needs a lead of its own.
  port = desk.laptop.ports()[0]
  if port.shape == :usb_c and rng.below(4) == 0 {
    monitor = [Monitor.clerk, :draft, :vista][rng.below(3)]
    wire(edit desk, port.label, [via(:usb_c), via(:anchor), via(:dp)], monitor, "DisplayPort")
  }

  for _ in 0..40 {
    if desk.screens.size == max_screens { break }
    desk.screens.push(next_crowded_screen(desk, edit rng) else continue)
  }

  desk
}

// Returns none at a dead end.
fn next_crowded_screen(desk: Desk, edit rng: random.Rng) -> Screen? {
  monitor = Monitor.all[rng.below(Monitor.all.size)]
  sockets = Device.screen(desk.screens.size, monitor).jacks()
  free = desk.free_outputs()
  on_docks = free.filter(jack => jack.device is :piece(_))
  var open =
    try pick(if on_docks.is_empty() or rng.below(5) == 0 { free } else { on_docks }, edit rng)
  var chain = desk.chain_to(open.device), used = desk.pieces()
  loop {
    if pick(sockets.filter(it => it.port().fits(open.port())), edit rng) is some(to) {
      return Screen { monitor, chain: chain + [Link { from: open, to }] }
    }

    if chain.size >= max_pieces { return none }
    fitting = Part.all.filter(part => part.inlet().fits(open.port()))
    docks = fitting.filter(part => part.ports().size > 2)
    part = try pick(
      if docks.is_empty() or rng.below(chain.size + 2) > 0 { fitting } else { docks },
      edit rng,
    )
    piece = Piece { part, serial: used.count(it => it.part == part) }
    used.push(piece)
    chain.push(Link { from: open, to: piece.inlet() })
    open = try pick(piece.outlets(), edit rng)
  }
}

// Three screens, with up to `most_boxes` pieces on the desk that aren't cables. Long runs of
// splitters, hubs and adapters give the search the most ways to rearrange what's there, and the
// other generators seldom make them.
pub fn tangled_desk(seed: u16, most_boxes: Int) -> Desk {
  var rng = random.new(Int(seed))
  var desk = Desk { laptop: Laptop.all[rng.below(Laptop.all.size)] }
  while desk.screens.size < max_screens {
    desk.screens.push(next_tangled_screen(desk, most_boxes, edit rng) else continue)
  }

  desk
}

// Returns none at a dead end. The chain begins at a free socket, or else at a loose piece.
fn next_tangled_screen(desk: Desk, most_boxes: Int, edit rng: random.Rng) -> Screen? {
  monitor = try pick(Monitor.all, edit rng)
  var open = if rng.below(3) == 0 { none } else { pick(desk.free_outputs(), edit rng) }
  var chain = if open is some(jack) { desk.chain_to(jack.device) } else { [] }
  var used = desk.pieces()
  loop {
    has_room = chain.size < max_pieces - 1 and used.count(it => is_box(it.part)) < most_boxes
    wants_box = has_room and rng.below(6) > 0
    fitting = Part.all.filter(part => {
      is_box(part) == wants_box and (open.map(jack => part.inlet().fits(jack.port())) else true)
    })

    part = try pick(fitting, edit rng)
    piece = Piece { part, serial: used.count(it => it.part == part) }
    used.push(piece)
    if open is some(from) { chain.push(Link { from, to: piece.inlet() }) }
    exit = try pick(piece.outlets(), edit rng)
    open = exit
    if wants_box { continue }

    sockets = Device.screen(desk.screens.size, monitor).jacks()
    to = try pick(sockets.filter(it => it.port().fits(exit.port())), edit rng)
    chain.push(Link { from: exit, to })
    pieces = chain.count(link => link.from.device is :piece(_))
    return if pieces <= max_pieces { Screen { monitor, chain } } else { none }
  }
}

fn is_box(part: Part) -> Bool { part.kind != :cable }

// Each mark that's offered has a chance of one in `odds` to be set.
pub fn marks_from(seed: u16, desk: Desk, odds: Int = 4) -> List<Mark> {
  var rng = random.new(Int(seed) + 140_000), marks = List<Mark>()
  for mark in offered(desk) {
    if rng.below(odds) == 0 { marks = with_mark(marks, mark) }
  }

  marks
}

// Marks at random, and in half of the jobs, every dock that isn't broken has to stay.
pub fn marked_job(seed: u16, present: Desk, cupboard: Cupboard) -> Job {
  var marks = marks_from(seed, present, odds: 5)
  for mark in offered(present) {
    if seed % 2 == 0 and mark is :stays(dock) and not marks.has(:broken(dock)) {
      marks = with_mark(marks, mark)
    }
  }

  Job(present, cupboard, marks: marks)
}

fn pick<T: Copy>(choices: [T], edit rng: random.Rng) -> T? {
  if choices.is_empty() { none } else { choices[rng.below(choices.size)] }
}
