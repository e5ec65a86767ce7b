import icons { Icon }
import widgets/dialog
import widgets/toasts
import ./rules/interview { Interview }
import ./rules/marks { read_marks }
import ./stock
import ./ticket
import ./views/asking { Asking, Trail }
import ./views/home { Home }
import ./views/report { Report }
import ./views/shelves { Shelves }

// No code may book a fix without first looking for an earlier closing.
claim before stock.book(_) { ticket.may_book returned true }

// Nor may any replace every count without asking.
claim before stock.reset() { dialog.confirm returned true }

view Page(answers: Text = "", marks: Text = "") at "/" {
  var is_cupboard_open = false
  live interview = Interview.read(answers)
  live marked = if @interview.question == :finished {
    read_marks(marks, @interview.desk)
  } else {
    []
  }

  <title>"Why the Second Screen Fails"</title>
  <header class="top">
    <a class="name" href="/"><Icon name={icons.monitor_x}/>"Why the Second Screen Fails"</a>
    <button aria-label="Cupboard" on.click={@is_cupboard_open = true}>
      <Icon name={icons.archive}/>"Cupboard"<span class="badge">"{stock.contents.total()}"</span>
    </button>
  </header>
  <main>
    if stock.is_unreadable {
      <p class="alert warning">
        "The saved cupboard couldn't be read, so the usual stock is assumed."
      </p>
    }
    if ticket.are_closings_unreadable {
      <p class="alert warning">
        "The list of closed tickets couldn't be read, so there's no warning about those."
      </p>
    }
    if @interview.question != :symptom { <Trail interview={@interview} marks={@marked}/> }
    match @interview.question {
      :symptom => <Home interview={@interview}/>
      :finished => <Report
        desk={@interview.desk}
        marks={@marked}
        reported={@interview.symptom}
        answers={@interview.address()}
      />
      else => <Asking interview={@interview}/>
    }
  </main>
  if @is_cupboard_open { <Shelves on.close={@is_cupboard_open = false}/> }
  <dialog.ConfirmDialog/>
  <toasts.ToastList/>
}
