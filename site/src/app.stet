import icons { Icon }
import ./rules/interview { Interview }
import ./views/asking { Asking, Trail }
import ./views/verdict { Verdict }

view Page(answers: Text = "") at "/" {
  live interview = Interview.read(answers)

  <title>"Why the Second Screen Fails"</title>
  <header class="top">
    <a class="name" href="/"><Icon name={icons.monitor_x}/>"Why the Second Screen Fails"</a>
  </header>
  <main>
    <Trail interview={@interview}/>
    if @interview.question == :finished {
      <Verdict desk={@interview.desk} reported={@interview.symptom}/>
    } else {
      <Asking interview={@interview}/>
    }
  </main>
}
