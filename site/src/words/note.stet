// A diagnosis and its fix as plain text, to paste into a ticket.
import ../rules/advice { Advice }
import ../rules/desk { Desk }
import ../rules/diagnosis { diagnose }
import ../rules/marks { Mark, broken_pieces }
import ../rules/plan { Plan }
import ../rules/rewiring { steps }
import ../rules/ticket { Ticket }
import ./causes
import ./marked
import ./remedies

pub fn write(ticket: Ticket, advice: Advice) -> Text {
  (desk, marks, reported) = (ticket.desk, ticket.marks, ticket.reported)
  findings = diagnose(desk, marks: marks)
  var lines: List<Text> = [
    "Reported: a {reported.name} screen on a desk with the {desk.laptop.title}.",
  ]
  for mark in marks { lines.push("Marked: {marked.statement(mark)}.") }
  for number, finding in findings {
    monitor = desk.screens[number].monitor
    lines.push("Screen {number + 1} ({monitor.title}) {causes.effect(finding, monitor.native)}.")
    for limit in finding.limits {
      lines.push("- {causes.cause(limit)}. {causes.reason(limit)}")
    }
  }

  if causes.unexplained(findings, reported) is some(doubt) { lines.push(doubt) }
  without_marks = advice.without_marks
  match advice.plan {
    some(plan) => if plan.desk() != desk {
      lines += fix_lines(desk, plan, without_marks)
    } else if not desk.lowered_monitors().is_empty() {
      lines.push("{remedies.left_alone}.")
      lines += remedies.size_limits(desk, true)
    }
    none => {
      lines.push("{remedies.no_fix(without_marks)}. {remedies.why_no_fix(desk, without_marks)}")
      lines += remedies.size_limits(desk, false)
      lines += throw_away_lines(marks)
    }
  }

  lines.join("\n")
}

fn fix_lines(present: Desk, plan: Plan, without_marks: Int?) -> List<Text> {
  var lines: List<Text> = ["", "Fix: {remedies.headline(plan)}."]
  if without_marks is some(spent) { lines.push(remedies.cost_of_marks(spent)) }
  lines += remedies.size_limits(present, true)
  for piece in plan.pieces_from(:shop) { lines.push("- Buy: {piece.name()}, ${piece.part.price}") }
  for piece in plan.pieces_from(:cupboard) { lines.push("- From the cupboard: {piece.name()}") }
  lines += throw_away_lines(plan.marks)
  for at, step in steps(present, plan.desk()) {
    lines.push("{at + 1}. {remedies.instruction(step)}")
  }

  lines
}

fn throw_away_lines(marks: [Mark]) -> List<Text> {
  broken_pieces(marks).map(piece => "- Throw away: {piece.name()}")
}
