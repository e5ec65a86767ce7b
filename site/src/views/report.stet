// What's shown once the whole desk has been traced.
import icons { Icon }
import ../rules/advice { weigh }
import ../rules/booking { movements }
import ../rules/plan { Job }
import ../rules/ticket { Ticket }
import ../stock
import ../tickets
import ../words/note
import ./closing { CloseTicket }
import ./fix { Fix }
import ./marking { Marking }
import ./verdict { Verdict }

pub view Report(ticket: Ticket) {
  live advice = weigh(Job(ticket.desk, stock.contents, marks: ticket.marks))

  <Verdict ticket={ticket}>
    if @advice is :fix(_, _) | :no_fix(_) {
      <button class="primary" on.click={Window.scroll_to("fix")}>
        "See the fix"<Icon name={icons.arrow_down}/>
      </button>
    }
  </Verdict>
  <Marking ticket={ticket}/>
  <Fix ticket={ticket} advice={@advice}/>
  <footer class="row">
    if @advice is :fix(plan, _) {
      <CloseTicket ticket={ticket} today={movements(plan)}/>
    }
    <button on.click={tickets.copy_note(note.write(ticket, @advice))}>
      <Icon name={icons.clipboard}/>"Copy a note for the ticket"
    </button>
    <a class="button ghost" href="/">"Trace another desk"</a>
  </footer>
}
