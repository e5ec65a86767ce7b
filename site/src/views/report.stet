// What's shown once the whole desk has been traced.
import icons { Icon }
import ../rules/advice { weigh }
import ../rules/booking { movements }
import ../rules/desk { Desk }
import ../rules/diagnosis { Symptom }
import ../rules/marks { Mark }
import ../rules/plan { Job }
import ../stock
import ../ticket
import ../words/note
import ./closing { Closing }
import ./fix { Fix, LeftAlone, NoFix }
import ./marking { Marking }
import ./verdict { Verdict }

// `answers` is the address of the interview.
pub view Report(desk: Desk, marks: [Mark], reported: Symptom, answers: Str) {
  live advice = weigh(Job(desk, stock.contents, marks: marks))
  live needs_fixing = @advice.plan?.desk() != desk

  <Verdict desk={desk} marks={marks} reported={reported}>
    if @needs_fixing {
      <button class="primary" on.click={Window.scroll_to("fix")}>
        "See the fix"<Icon name={icons.arrow_down}/>
      </button>
    }
  </Verdict>
  <Marking desk={desk} marks={marks} answers={answers}/>
  match @advice.plan {
    some(plan) => if @needs_fixing {
      <Fix answers={answers} present={desk} plan={plan} without_marks={@advice.without_marks}/>
    } else if not desk.lowered_monitors().is_empty() {
      <LeftAlone present={desk}/>
    }
    none => <NoFix present={desk} without_marks={@advice.without_marks}/>
  }
  <footer class="row">
    if @advice.plan is some(plan) and @needs_fixing {
      <Closing answers={answers} marks={marks} today={movements(plan)}/>
    }
    <button on.click={ticket.copy_note(note.write(desk, marks, reported, @advice))}>
      <Icon name={icons.clipboard}/>"Copy a note for the ticket"
    </button>
    <a class="button ghost" href="/">"Trace another desk"</a>
  </footer>
}
