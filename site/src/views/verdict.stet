// Why the screens look as they do.
import ../drawings/diagram { Diagram, Flag }
import ../rules/diagnosis { Finding, diagnose }
import ../rules/ports { Resolution }
import ../rules/ticket { Ticket }
import ../words/causes

// The children go beside the headline.
pub view Verdict(ticket: Ticket, children: view()) {
  live findings = diagnose(ticket.desk, marks: ticket.marks)

  <section id="verdict" aria-label="Diagnosis">
    <header>
      <hgroup>
        <p class="eyebrow">"Diagnosis"</p>
        <h1 tabindex="-1" autofocus>{causes.headline(@findings, ticket.reported)}</h1>
      </hgroup>
      children()
    </header>
    if causes.unexplained(@findings, ticket.reported) is some(doubt) {
      <p class="alert warning">{doubt}</p>
    }
    <Diagram
      desk={ticket.desk}
      label="The desk as it is"
      sizing={:native}
      findings={@findings}
      flags={blame(@findings)}
    />
    <p class="legend">
      "Each colored strand is one picture. “5.6 of 8.1” means that a link's screens need 5.6 Gb/s, and it carries 8.1."
    </p>
    <ul class="findings">
      for number, finding in @findings key number {
        <Explanation
          number={number}
          finding={finding}
          native={ticket.desk.screens[number].monitor.native}
        />
      }
    </ul>
  </section>
}

// A device that's the main limit of any screen is flagged as that, and not as a lesser one.
pub fn blame(findings: [Finding]) -> List<Flag> {
  var flags = List<Flag>()
  for finding in findings {
    device = finding.limits.first()?.device() else continue
    flags.push(Flag { device, text: "The limit", tone: :fault })
  }

  for limit in findings.flat_map(finding => finding.limits) {
    flags.push(Flag { device: limit.device(), text: "Also in the way", tone: :warning })
  }

  flags
}

view Explanation(number: Int, finding: Finding, native: Resolution) {
  live picture = finding.picture(number)

  <li data-picture={@picture} class.fine={finding.limits.is_empty()}>
    <h2>"Screen {number + 1} {causes.effect(finding, native)}"</h2>
    if finding.limits.is_empty() { <p>"Everything on its way carries what it needs."</p> }
    for at, limit in finding.limits key at {
      if at == 1 { <h3>"Also in the way"</h3> }
      <p><b>"{causes.cause(limit)}."</b>" {causes.reason(limit)}"</p>
    }
  </li>
}
