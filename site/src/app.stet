import icons { Icon }
import ./rules/interview { Interview }
import ./views/asking { Asking }

view Page(answers: Text = "") at "/" {
  live interview = Interview.read(answers)

  <title>"Why the Second Screen Fails"</title>
  <header class="top">
    <a class="name" href="/"><Icon name={icons.monitor_x}/>"Why the Second Screen Fails"</a>
  </header>
  <main><Asking interview={@interview}/></main>
}
