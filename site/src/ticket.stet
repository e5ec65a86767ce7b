// What's done with a finished diagnosis.
import router
import widgets/toasts
import ./links { link_to }
import ./rules/catalog { Part }
import ./rules/desk { Desk }
import ./rules/plan { Plan }
import ./rules/rewiring { left_over }
import ./stock

// Books the spares out and the left-over parts in. The start page then takes the ticket's place in
// the history, so that Back doesn't offer to book them again.
pub fn close(present: Desk, plan: Plan, answers: Str) {
  taken = plan.pieces_from(:cupboard).map(piece => piece.part)
  returned = left_over(present, plan.desk()).map(piece => piece.part)
  if not stock.exchange(taken, returned) {
    return toasts.show("One of those spares has just been taken.", kind: :warning)
  }

  router.replace("/")
  offer_to_reopen(taken, returned, answers)
}

action offer_to_reopen(taken: List<Part>, returned: List<Part>, answers: Text) {
  overlap if running

  summary = "Ticket closed: {taken.size} out of the cupboard, {returned.size} in."
  if not await toasts.show_with_button(summary, "Undo", kind: :success) { return }
  if stock.exchange(returned, taken) {
    router.push(link_to(answers))
  } else {
    toasts.show("That can't be undone, since a part that was put back has gone.", kind: :warning)
  }
}

pub action copy_note(note: Text) {
  skip if running

  if await Clipboard.write(note) {
    toasts.show("The note is on the clipboard.", kind: :success)
  } else {
    toasts.show("This browser wouldn't copy the note.", kind: :error)
  }
}
