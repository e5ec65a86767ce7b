// A diagnosis and its fix as plain text, to paste into a ticket.
import ../rules/desk { Desk }
import ../rules/diagnosis { Symptom, diagnose }
import ../rules/plan { Plan }
import ../rules/rewiring { steps }
import ./causes
import ./remedies

pub fn write(desk: Desk, reported: Symptom, advice: Plan?) -> Text {
  findings = diagnose(desk)
  var lines: List<Text> = [
    "Reported: a {reported.name} screen on a desk with the {desk.laptop.title}.",
  ]
  for number, finding in findings {
    monitor = desk.screens[number].monitor
    lines.push("Screen {number + 1} ({monitor.title}) {causes.effect(finding, monitor.native)}.")
    for limit in finding.limits {
      lines.push("- {causes.cause(limit)}. {causes.reason(limit)}")
    }
  }

  if causes.unexplained(findings, reported) is some(doubt) { lines.push(doubt) }
  match advice {
    some(plan) => if plan.desk() != desk { lines += fix_lines(desk, plan) }
    none => lines.push("{remedies.no_fix}. {remedies.why_no_fix(desk)}")
  }

  lines.join("\n")
}

fn fix_lines(present: Desk, plan: Plan) -> List<Text> {
  var lines: List<Text> = ["", "Fix: {remedies.headline(plan)}."]
  for piece in plan.pieces_from(:shop) { lines.push("- Buy: {piece.name()}, ${piece.part.price}") }
  for piece in plan.pieces_from(:cupboard) { lines.push("- From the cupboard: {piece.name()}") }
  for at, step in steps(present, plan.desk()) {
    lines.push("{at + 1}. {remedies.instruction(step)}")
  }

  lines
}
