import icons { Icon }
import ./rules/interview { Interview }
import ./views/asking { Asking, Trail }
import ./views/report { Report }

view Page(answers: Text = "") at "/" {
  live interview = Interview.read(answers)

  <title>"Why the Second Screen Fails"</title>
  <header class="top">
    <a class="name" href="/"><Icon name={icons.monitor_x}/>"Why the Second Screen Fails"</a>
  </header>
  <main>
    <Trail interview={@interview}/>
    if @interview.question == :finished {
      <Report desk={@interview.desk} reported={@interview.symptom}/>
    } else {
      <Asking interview={@interview}/>
    }
  </main>
}
