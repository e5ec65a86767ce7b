// The boxes that set and clear a ticket's marks.
import router
import ../links { link_to }
import ../rules/desk { Desk }
import ../rules/marks { Mark, offered, with_mark, without_mark }
import ../words/marked

// `answers` is the address of the interview.
pub view Marking(desk: Desk, marks: [Mark], answers: Str) {
  live choices = offered(desk)

  fn set(mark: Mark, is_on: Bool) {
    after = if is_on { with_mark(marks, mark) } else { without_mark(marks, mark) }
    router.step(link_to(answers, marks: after))
  }

  <section id="marks" aria-label="Marks">
    <p class="eyebrow">"What tracing doesn't show"</p>
    <div class="kinds">
      for kind in marked.Kind.all {
        of_kind = @choices.filter(mark => marked.kind_of(mark) == kind)
        if of_kind.is_empty() { continue }
        <fieldset>
          <legend>{kind.title}</legend>
          <small>{kind.hint}</small>
          <div class="boxes">
            for mark in of_kind key mark.word() {
              <label>
                <input
                  type="checkbox"
                  aria-label={marked.statement(mark)}
                  checked={marks.has(mark)}
                  on.change={set(mark, checked)}
                />
                {marked.label(mark)}
              </label>
            }
          </div>
        </fieldset>
      }
    </div>
  </section>
}
