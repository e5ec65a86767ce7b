// The first screen, which shows what the page does and asks the first question.
import icons { Icon }
import ../drawings/diagram { Diagram }
import ../links { link_to }
import ../rules/diagnosis { diagnose }
import ../rules/interview { Interview }
import ../samples { Sample }
import ../words/questions
import ./choices { Choices }
import ./verdict { blame }

pub view Home(interview: Interview) {
  live example = Interview.read(Sample.shared_dock.answers).desk
  live findings = diagnose(@example)

  <div class="home">
    <hgroup>
      <h1 tabindex="-1" autofocus>"Every plug fits. So why doesn't it work?"</h1>
      <p>
        "Trace the cables from each screen back to the laptop. You'll see which piece is the limit, and the cheapest way round it from the cupboard."
      </p>
    </hgroup>
    <section class="start">
      <h2>{questions.prompt(interview.question)}</h2>
      <Choices interview={interview}/>
    </section>
    <section class="example">
      <p class="caption">"For example"</p>
      <Diagram
        desk={@example}
        label="An example of a traced desk"
        sizing={:native}
        findings={@findings}
        flags={blame(@findings)}
      />
    </section>
    <section>
      <h2>"Or open a ticket that's already traced"</h2>
      <ul class="samples">
        for sample in Sample.all {
          <li>
            <a href={link_to(sample.answers)} aria-label="Ticket from {sample.caller}">
              <q>{sample.complaint}</q>
              <small>{sample.caller}<Icon name={icons.arrow_right}/></small>
            </a>
          </li>
        }
      </ul>
    </section>
  </div>
}
