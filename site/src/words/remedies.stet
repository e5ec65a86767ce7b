// The wording of a fix.
import ../rules/advice { hopeless_monitor }
import ../rules/desk { Desk, Jack, Link, Piece }
import ../rules/plan { Plan }
import ../rules/rewiring { Step }
import ./names { full_name, the }

pub fn headline(plan: Plan) -> Text {
  spares = plan.pieces_from(:cupboard)
  if plan.buys() {
    return "Buy {counted(plan.pieces_from(:shop))}, for ${plan.cost.spent}"
  }

  if not spares.is_empty() { return "Take {counted(spares)} from the cupboard" }
  "Replug what's already on the desk"
}

fn counted(pieces: [Piece]) -> Text {
  if pieces is [only] { "one {only.part.title}" } else { "{pieces.size} parts" }
}

pub fn justification(plan: Plan) -> Str {
  if plan.buys() {
    "No arrangement that was tried works with just the parts on the desk and in the cupboard. This was the cheapest that does."
  } else {
    "Every screen gets a sharp picture of its own, and there's nothing to buy."
  }
}

pub const no_fix = "No arrangement was found that works"

pub fn why_no_fix(desk: Desk) -> Text {
  laptop = desk.laptop.title
  if hopeless_monitor(desk.laptop, desk.screens) is some(monitor) {
    "Nothing in the catalog gets a {monitor.native.label} picture from the {laptop} to a {monitor.title}. Swap that monitor for a smaller one, or replace the laptop."
  } else {
    "The {laptop} can drive each of these monitors, but not all of them together. Do without one, or replace the laptop."
  }
}

pub fn instruction(step: Step) -> Text {
  match step {
    :remove(piece) => "Take out the {piece.name()}."
    :unplug(link) => {
      (plug, socket) = plug_and_socket(link)
      "Unplug {the(plug.device)} from {full_name(socket)}."
    }
    :plug(link) => {
      (plug, socket) = plug_and_socket(link)
      "Plug {the(plug.device)} into {full_name(socket)}."
    }
  }
}

fn plug_and_socket(link: Link) -> (Jack, Jack) {
  if link.from.port().fitting == :plug { (link.from, link.to) } else { (link.to, link.from) }
}
