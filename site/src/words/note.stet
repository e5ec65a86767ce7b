// A diagnosis and its fix as plain text, to paste into a ticket.
import ../rules/advice { Advice }
import ../rules/diagnosis { diagnose }
import ../rules/marks { Mark, broken_pieces }
import ../rules/plan { Plan }
import ../rules/rewiring { steps }
import ../rules/ticket { Ticket }
import ./causes
import ./marked
import ./remedies

pub fn write(ticket: Ticket, advice: Advice) -> Text {
  (desk, marks, reported) = (ticket.desk, ticket.marks, ticket.reported)
  findings = diagnose(desk, marks: marks)
  var lines: List<Text> = [
    "Reported: a {reported.name} screen on a desk with the {desk.laptop.title}.",
  ]
  for mark in marks { lines.push("Marked: {marked.statement(mark)}.") }
  for number, finding in findings {
    monitor = desk.screens[number].monitor
    lines.push("Screen {number + 1} ({monitor.title}) {causes.effect(finding, monitor.native)}.")
    for limit in finding.limits {
      lines.push("- {causes.cause(limit)}. {causes.reason(limit)}")
    }
  }

  if causes.unexplained(findings, reported) is some(doubt) { lines.push(doubt) }
  caveats = remedies.caveats(desk, advice)
  match advice {
    :fine => {}
    :left_alone => {
      lines.push("{remedies.left_alone}.")
      lines += caveats
    }
    :fix(plan, _) => {
      lines += ["", "Fix: {remedies.headline(plan)}."]
      lines += caveats + work_lines(plan)
    }
    :no_fix(without_marks) => {
      lines.push("{remedies.no_fix(without_marks)}. {remedies.why_no_fix(desk, without_marks)}")
      lines += caveats + throw_away_lines(marks)
    }
  }

  lines.join("\n")
}

// The parts to fetch and throw away, and then the steps.
fn work_lines(plan: Plan) -> List<Text> {
  var lines = List<Text>()
  for piece in plan.pieces_from(:shop) { lines.push("- Buy: {piece.name()}, ${piece.part.price}") }
  for piece in plan.pieces_from(:cupboard) { lines.push("- From the cupboard: {piece.name()}") }
  lines += throw_away_lines(plan.marks)
  for at, step in steps(plan.present, plan.desk()) {
    lines.push("{at + 1}. {remedies.instruction(step)}")
  }

  lines
}

fn throw_away_lines(marks: [Mark]) -> List<Text> {
  broken_pieces(marks).map(piece => "- Throw away: {piece.name()}")
}
