// What's done with a finished diagnosis.
import router
import widgets/toasts
import ./links { link_to }
import ./rules/booking { movements }
import ./rules/plan { Plan }
import ./stock

// Books the spares out and the left-over parts in. The start page then takes the ticket's place in
// the history, so that Back doesn't offer to book them again.
pub fn close(plan: Plan, answers: Str) {
  if not stock.book(plan) {
    return toasts.show("One of those spares has just been taken.", kind: :warning)
  }

  router.replace("/")
  offer_to_reopen(plan, answers)
}

action offer_to_reopen(plan: Plan, answers: Text) {
  overlap if running

  moves = movements(plan)
  summary = "Ticket closed: {moves.taken.size} out of the cupboard, {moves.returned.size} in."
  if not await toasts.show_with_button(summary, "Undo", kind: :success) { return }
  if stock.unbook(plan) {
    router.push(link_to(answers))
  } else {
    toasts.show("That can't be undone, since a part that was put back has gone.", kind: :warning)
  }
}

pub action copy_note(note: Text) {
  skip if running

  if await Clipboard.write(note) {
    toasts.show("The note is on the clipboard.", kind: :success)
  } else {
    toasts.show("This browser wouldn't copy the note.", kind: :error)
  }
}
