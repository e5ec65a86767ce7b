// What's done with a finished diagnosis.
import router
import widgets/toasts
import ./links { link_to }
import ./rules/booking { movements }
import ./rules/cupboard { Refusal }
import ./rules/plan { Plan }
import ./stock

// Books the spares out and the left-over parts in. The start page then takes the ticket's place in
// the history, so that Back doesn't offer to book them again.
pub fn close(plan: Plan, answers: Str) {
  stock.book(plan) catch refusal {
    return warn(refusal, "One of those spares has just been taken.")
  }

  router.replace("/")
  offer_to_reopen(plan, answers)
}

action offer_to_reopen(plan: Plan, answers: Text) {
  overlap if running

  moves = movements(plan)
  summary = "Ticket closed: {moves.taken.size} out of the cupboard, {moves.returned.size} in."
  if not await toasts.show_with_button(summary, "Undo", kind: :success) { return }
  stock.unbook(plan) catch refusal {
    return warn(refusal, "That can't be undone, since a part that was put back has gone.")
  }

  router.push(link_to(answers))
}

fn warn(refusal: Refusal, if_missing: Str) {
  match refusal {
    :missing => toasts.show(if_missing, kind: :warning)
    :full(part) => stock.ask_to_retype(part)
  }
}

pub action copy_note(note: Text) {
  skip if running

  if await Clipboard.write(note) {
    toasts.show("The note is on the clipboard.", kind: :success)
  } else {
    toasts.show("This browser wouldn't copy the note.", kind: :error)
  }
}
