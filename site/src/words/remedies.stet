// The wording of a fix.
import ../rules/advice { Advice }
import ../rules/catalog { Monitor }
import ../rules/desk { Desk, Jack, Link, Piece }
import ../rules/plan { Plan }
import ../rules/rewiring { Step }
import ../rules/sizes { lowered_monitors, planned_size }
import ./names { full_name, the }

pub const left_alone = "No rewiring would do better"
pub const why_left_alone = "Every screen already gets the largest picture that it can."

pub fn headline(plan: Plan) -> Text {
  spares = plan.pieces_from(:cupboard)
  if plan.buys() {
    return "Buy {counted(plan.pieces_from(:shop))}, for ${plan.cost.spent}"
  }

  if not spares.is_empty() { return "Take {counted(spares)} from the cupboard" }
  "Replug what's already on the desk"
}

fn counted(pieces: [Piece]) -> Text {
  if pieces is [only] { "one {only.part.title}" } else { "{pieces.size} parts" }
}

pub fn justification(plan: Plan, without_marks: Int?) -> Str {
  if without_marks is not none {
    "Of the arrangements that were tried, this was the cheapest that works and respects the marks."
  } else if plan.buys() {
    "No arrangement that was tried works with just the parts on the desk and in the cupboard. This was the cheapest that does."
  } else if lowered_monitors(plan.desk()).is_empty() {
    "Every screen gets a sharp picture of its own, and there's nothing to buy."
  } else {
    "Every screen gets the largest picture of its own that it can, and there's nothing to buy."
  }
}

pub fn no_fix(without_marks: Int?) -> Str {
  if without_marks is none {
    "No arrangement was found that works"
  } else {
    "The marks rule out every fix"
  }
}

pub fn why_no_fix(desk: Desk, without_marks: Int?) -> Text {
  if without_marks is some(spent) {
    return "Without them, there's one for ${spent}. See whether a dock can go, or a socket can be freed."
  }

  laptop = desk.laptop.title
  if lowered_monitors(desk).first() is some(monitor) {
    size = planned_size(desk.laptop, monitor).label
    "Even with the {monitor.title} at {size}, the {laptop} can't drive all of these monitors together. Do without one, or replace the laptop."
  } else {
    "The {laptop} can drive each of these monitors, but not all of them together. Do without one, or replace the laptop."
  }
}

// What the marks add to a fix's price, and then the monitors that can never be sharp.
pub fn caveats(desk: Desk, advice: Advice) -> List<Text> {
  var paragraphs = List<Text>()
  if advice is :fix(_, some(spent)) {
    paragraphs.push("Without the marks, it would spend ${spent}.")
  }

  paragraphs + lowered_monitors(desk).map(monitor => size_limit(desk, monitor, advice))
}

fn size_limit(desk: Desk, monitor: Monitor, advice: Advice) -> Text {
  numbers = List
    .filled_by(desk.screens.size, number => number)
    .filter(number => desk.screens[number].monitor == monitor)
    .map(number => "{number + 1}")
  last = numbers.size - 1
  (screens, gets, it) = if last == 0 {
    ("Screen {numbers[0]}", "gets", "it")
  } else {
    ("Screens {numbers[..last].join(", ")} and {numbers[last]}", "get", "them")
  }

  verb = if advice is :no_fix(_) { "can get" } else { gets }
  (laptop, size) = (desk.laptop.title, planned_size(desk.laptop, monitor).label)
  "{screens} {verb} only {size}, the most that the {laptop} can give {it}. "
    + "Nothing in the catalog gets a {monitor.native.label} picture from the {laptop} to a {monitor.title}, "
    + "so a sharp picture needs another monitor or laptop. Swap that monitor for a smaller one, or replace the laptop."
}

pub fn instruction(step: Step) -> Text {
  match step {
    :remove(piece) => "Take out the {piece.name()}."
    :unplug(link) => {
      (plug, socket) = plug_and_socket(link)
      "Unplug {the(plug.device)} from {full_name(socket)}."
    }
    :plug(link) => {
      (plug, socket) = plug_and_socket(link)
      "Plug {the(plug.device)} into {full_name(socket)}."
    }
  }
}

fn plug_and_socket(link: Link) -> (Jack, Jack) {
  if link.from.port().fitting == :plug { (link.from, link.to) } else { (link.to, link.from) }
}
