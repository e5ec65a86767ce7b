// The boxes that set and clear a ticket's marks.
import router
import ../links { link_to_ticket }
import ../rules/marks { Mark, offered, with_mark, without_mark }
import ../rules/ticket { Ticket }
import ../words/marked

pub view Marking(ticket: Ticket) {
  live choices = offered(ticket.desk)

  fn set(mark: Mark, is_on: Bool) {
    marks = if is_on { with_mark(ticket.marks, mark) } else { without_mark(ticket.marks, mark) }
    router.step(link_to_ticket(ticket.with_marks(marks)))
  }

  <section id="marks" aria-label="Marks">
    <p class="eyebrow">"What tracing doesn't show"</p>
    <div class="kinds">
      for kind in marked.Kind.all {
        of_kind = @choices.filter(mark => marked.kind_of(mark) == kind)
        if of_kind.is_empty() { continue }
        <fieldset>
          <legend>{kind.title}</legend>
          <small>{kind.hint}</small>
          <div class="boxes">
            for mark in of_kind key mark.word() {
              <label>
                <input
                  type="checkbox"
                  aria-label={marked.statement(mark)}
                  checked={ticket.marks.has(mark)}
                  on.change={set(mark, checked)}
                />
                {marked.label(mark)}
              </label>
            }
          </div>
        </fieldset>
      }
    </div>
  </section>
}
