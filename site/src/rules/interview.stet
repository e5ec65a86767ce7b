// The questions that trace each screen's cable back to the laptop. Only answers that physically fit
// are offered. An interview is nothing more than its answers, so it can be kept in an address.
import ./catalog { Laptop, Monitor, Part }
import ./desk { Desk, Device, Jack, Link, Piece, Screen, max_pieces, max_screens }
import ./diagnosis { Symptom }

// `open` is the plug or socket that the tracing has got to.
pub type Question =
  | symptom
  | laptop
  | monitor(number: Int)
  | screen_socket(screen: Device)
  | next_device(open: Jack)
  | its_socket(open: Jack, device: Device)
  | finished

pub type Answer =
  | symptom(Symptom)
  | laptop(Laptop)
  | monitor(Monitor)
  | device(Device)
  | socket(Jack)
  | nothing

// An answer's word in an address, which no other answer to the same question has.
pub fn Answer.word(self) -> Text {
  match self {
    :symptom(symptom) => symptom.name
    :laptop(laptop) => laptop.name
    :monitor(monitor) => monitor.name
    :device(:piece(piece)) => piece.word()
    :device(_) => "laptop"
    :socket(jack) => "{jack.index + 1}"
    :nothing => "none"
  }
}

pub data Exchange { question: Question, answer: Answer }

// While a screen is being traced, it's the last on the desk, and its chain begins where the tracing
// has got to. The desk's laptop means nothing until that question has been answered.
pub type Interview {
  pub readonly question: Question = :symptom,
  pub readonly so_far: List<Exchange> = [],
  pub readonly symptom: Symptom = :blank,
  pub readonly desk: Desk = Desk { laptop: :heron },
}

// Follows the words of an address for as long as they make sense.
pub fn Interview.read(address: Str) -> Interview {
  var interview = Interview {}
  for word in address.split('.') {
    interview.give(interview.choices().first_where(answer => answer.word() == word) else break)
  }

  interview
}

// The address of the interview as it was after this many answers.
pub fn Interview.address_at(self, count: Int) -> Text {
  @so_far[..count].map(exchange => exchange.answer.word()).join(".")
}

pub fn Interview.address(self) -> Text { @address_at(@so_far.size) }

pub fn Interview.address_after(self, answer: Answer) -> Text {
  if @so_far.is_empty() { answer.word() } else { "{@address()}.{answer.word()}" }
}

pub fn Interview.choices(self) -> List<Answer> {
  match @question {
    :symptom => Symptom.all.map(symptom => Answer.symptom(symptom))
    :laptop => Laptop.all.map(laptop => Answer.laptop(laptop))
    :monitor(0) => monitors()
    :monitor(_) => monitors() + [Answer.nothing]
    :screen_socket(screen) => sockets(screen.jacks()) + [Answer.nothing]
    :next_device(open) => @devices_for(open).map(device => Answer.device(device)) + [Answer.nothing]
    :its_socket(open, device) => sockets(@mates_on(device, open))
    :finished => []
  }
}

// Whether this piece, as the answer to the present question, would face the screen by its inlet.
pub fn Interview.would_turn(self, piece: Piece) -> Bool {
  @question is :next_device(open) and @mates_on(:piece(piece), open).any(jack => jack.is_inlet())
}

fn monitors() -> List<Answer> { Monitor.all.map(monitor => Answer.monitor(monitor)) }
fn sockets(jacks: [Jack]) -> List<Answer> { jacks.map(jack => Answer.socket(jack)) }

fn Interview.give(edit self, answer: Answer) {
  asked = copy @question
  @so_far.push(Exchange { question: asked, answer })
  @question = match (asked, answer) {
    (_, :symptom(symptom)) => {
      @symptom = symptom
      :laptop
    }
    (_, :laptop(laptop)) => {
      @desk.laptop = laptop
      :monitor(0)
    }
    (:monitor(number), :monitor(monitor)) => {
      @desk.screens.push(Screen { monitor })
      :screen_socket(:screen(number, monitor))
    }
    (:monitor(_), :nothing) => :finished
    (_, :nothing) => @after_screen()
    (:screen_socket(_), :socket(jack)) => :next_device(jack)
    (:its_socket(open, _), :socket(jack)) => @connect(jack, open)
    (:next_device(open), :device(device)) => match @mates_on(device, open) {
      [only] => @connect(only, open)
      else => :its_socket(open, device)
    }
    else => panic("that answer wasn't offered")
  }
}

fn Interview.after_screen(self) -> Question {
  if @desk.screens.size < max_screens { :monitor(@desk.screens.size) } else { :finished }
}

// Adds a link to the chain that's being traced, and returns what to ask next. A dock that an
// earlier screen has met needs no more tracing.
fn Interview.connect(edit self, from: Jack, to: Jack) -> Question {
  known = @earlier()
  edit screen = @desk.screens[@desk.screens.size - 1]
  screen.chain = known.chain_to(from.device) + [Link { from, to }] + copy screen.chain
  if known.free_outputs().has(from) { @after_screen() } else { :next_device(from.upstream_end()) }
}

// The desk without the screen that's being traced.
fn Interview.earlier(self) -> Desk {
  Desk { laptop: @desk.laptop, screens: @desk.screens[..@desk.screens.size - 1] }
}

fn Interview.devices_for(self, open: Jack) -> List<Device> {
  Set.of(@mates(open).map(jack => jack.device)).keys()
}

fn Interview.mates_on(self, device: Device, open: Jack) -> List<Jack> {
  @mates(open).filter(jack => jack.device == device)
}

// Each port that `open` could be joined to, on what's known already or on a new piece.
fn Interview.mates(self, open: Jack) -> List<Jack> {
  known = @earlier()
  traced = @desk.screens[@desk.screens.size - 1].chain.size
  var jacks =
    known.free_outputs().filter(jack => traced + pieces_up_to(jack.device, known) <= max_pieces)
  if traced < max_pieces { jacks += Part.all.flat_map(part => exits(@new_piece(part))) }
  jacks.filter(jack => jack.port().fits(open.port()))
}

// The pieces on the way to this device, with itself if it's one. A loose piece has no link into it,
// so counting the links would miss one.
fn pieces_up_to(device: Device, desk: Desk) -> Int {
  desk.chain_to(device).count(link => link.from.device is :piece(_)) + Int(device is :piece(_))
}

fn Interview.new_piece(self, part: Part) -> Piece {
  Piece { part, serial: @desk.pieces().count(piece => piece.part == part) }
}

// The ports by which a piece may face the screen. People do plug cables and adapters in backward,
// so those may be either way round.
fn exits(piece: Piece) -> List<Jack> {
  outlets = piece.outlets()
  if outlets is [only] and not only.is_twin_end() { [piece.inlet(), only] } else { outlets }
}
