// What's shown once the whole desk has been traced.
import icons { Icon }
import ../rules/advice { advise }
import ../rules/desk { Desk }
import ../rules/diagnosis { Symptom }
import ../rules/plan { Job }
import ../stock
import ./fix { Fix, NoFix }
import ./verdict { Verdict }

pub view Report(desk: Desk, reported: Symptom) {
  live advice = advise(Job(desk, stock.contents))
  live needs_fixing = @advice?.desk() != desk

  <Verdict desk={desk} reported={reported}>
    if @needs_fixing {
      <button class="primary" on.click={Window.scroll_to("fix")}>
        "See the fix"<Icon name={icons.arrow_down}/>
      </button>
    }
  </Verdict>
  match @advice {
    some(plan) => if @needs_fixing { <Fix present={desk} plan={plan}/> }
    none => <NoFix present={desk}/>
  }
}
