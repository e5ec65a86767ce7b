import icons { Icon }
import widgets/dialog
import widgets/toasts
import ./rules/interview { Interview }
import ./rules/ticket { Ticket }
import ./stock
import ./tickets
import ./views/asking { Asking, Trail }
import ./views/home { Home }
import ./views/report { Report }
import ./views/shelves { Shelves }

// No code may book a fix without first looking for an earlier closing.
claim before stock.book(_) { tickets.may_book returned true }

// Nor may any replace every count without asking.
claim before stock.reset() { dialog.confirm returned true }

view Page(answers: Text = "", marks: Text = "") at "/" {
  var is_cupboard_open = false
  live interview = Interview.read(answers)
  live ticket = Ticket.of(@interview, marks)

  <title>"Why the Second Screen Fails"</title>
  <header class="top">
    <a class="name" href="/"><Icon name={icons.monitor_x}/>"Why the Second Screen Fails"</a>
    <button aria-label="Cupboard" on.click={@is_cupboard_open = true}>
      <Icon name={icons.archive}/>"Cupboard"<span class="badge">"{stock.contents.total()}"</span>
    </button>
  </header>
  <main>
    if stock.is_unreadable {
      <p class="alert warning">
        "The saved cupboard couldn't be read, so the usual stock is assumed."
      </p>
    }
    if tickets.are_closings_unreadable {
      <p class="alert warning">
        "The list of closed tickets couldn't be read, so there's no warning about those."
      </p>
    }
    if @interview.question != :symptom { <Trail interview={@interview} ticket={@ticket}/> }
    if @ticket is some(ticket) {
      <Report ticket={ticket}/>
    } else if @interview.question == :symptom {
      <Home interview={@interview}/>
    } else {
      <Asking interview={@interview}/>
    }
  </main>
  if @is_cupboard_open { <Shelves on.close={@is_cupboard_open = false}/> }
  <dialog.ConfirmDialog/>
  <toasts.ToastList/>
}
