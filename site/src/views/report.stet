// What's shown once the whole desk has been traced.
import icons { Icon }
import ../rules/advice { weigh }
import ../rules/booking { movements }
import ../rules/plan { Job }
import ../rules/ticket { Ticket }
import ../stock
import ../tickets
import ../words/note
import ./closing { CloseTicket }
import ./fix { Fix, LeftAlone, NoFix }
import ./marking { Marking }
import ./verdict { Verdict }

pub view Report(ticket: Ticket) {
  live advice = weigh(Job(ticket.desk, stock.contents, marks: ticket.marks))
  live needs_fixing = @advice.plan?.desk() != ticket.desk

  <Verdict ticket={ticket}>
    if @needs_fixing {
      <button class="primary" on.click={Window.scroll_to("fix")}>
        "See the fix"<Icon name={icons.arrow_down}/>
      </button>
    }
  </Verdict>
  <Marking ticket={ticket}/>
  match @advice.plan {
    some(plan) => if @needs_fixing {
      <Fix ticket={ticket} plan={plan} without_marks={@advice.without_marks}/>
    } else if not ticket.desk.lowered_monitors().is_empty() {
      <LeftAlone present={ticket.desk}/>
    }
    none => <NoFix present={ticket.desk} without_marks={@advice.without_marks}/>
  }
  <footer class="row">
    if @advice.plan is some(plan) and @needs_fixing {
      <CloseTicket ticket={ticket} today={movements(plan)}/>
    }
    <button on.click={tickets.copy_note(note.write(ticket, @advice))}>
      <Icon name={icons.clipboard}/>"Copy a note for the ticket"
    </button>
    <a class="button ghost" href="/">"Trace another desk"</a>
  </footer>
}
