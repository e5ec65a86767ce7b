// One question of the interview.
import icons { Icon }
import ../drawings/connectors { Connector }
import ../drawings/diagram { Diagram, Flag }
import ../links { link_to, link_to_ticket }
import ../rules/interview { Interview, Question }
import ../rules/ticket { Ticket }
import ../words/questions
import ./choices { Choices }

pub view Asking(interview: Interview) {
  <div class="asking">
    <section key={interview.address()}>
      <header>
        if interview.question is :next_device(open) {
          <div class="open-end"><Connector port={open.port()}/></div>
        }
        <hgroup>
          <h1 tabindex="-1" autofocus>{questions.prompt(interview.question)}</h1>
          <p>{questions.hint(interview.question)}</p>
        </hgroup>
      </header>
      <Choices interview={interview}/>
    </section>
    if interview.question != :laptop {
      <Diagram
        desk={interview.desk}
        label="The desk so far"
        sizing={:native}
        flags={pointer(interview.question)}
      />
    }
  </div>
}

// Marks the device that a question is about.
fn pointer(question: Question) -> List<Flag> {
  device = match question {
    :screen_socket(screen) => screen
    :next_device(open) | :its_socket(open, _) => open.device
    else => return []
  }

  [Flag { device, text: "You're here", tone: :asked }]
}

// The answers so far, of which there is at least one. Each is a link back to its question, which
// clears the marks.
pub view Trail(interview: Interview, ticket: Ticket?) {
  live back = if ticket is some(it) and not it.marks.is_empty() {
    link_to_ticket(it.with_marks(it.marks[..it.marks.size - 1]))
  } else {
    link_to(interview.address_at(interview.so_far.size - 1))
  }

  <nav class="trail" aria-label="Your answers">
    <a class="button small" href={@back}>
      <Icon name={icons.arrow_left}/>"Back"
    </a>
    <div class="answers">
      <ol>
        for at, exchange in interview.so_far key at {
          label = questions.label(exchange.question, exchange.answer)
          <li class.starts-screen={exchange.question is :monitor(_)}>
            <a href={link_to(interview.address_at(at))} aria-label="Change {label}">{label}</a>
          </li>
        }
      </ol>
    </div>
  </nav>
}
