// What's done with a finished diagnosis.
import router
import storage
import widgets/toasts
import ./links { link_to }
import ./rules/booking { movements }
import ./rules/closings { Closing, Closings }
import ./rules/cupboard { Refusal }
import ./rules/plan { Plan }
import ./stock

// These are kept apart from the cupboard, so that damage to either leaves the other.
live saved = storage.slot("closings", Closings())

pub live are_closings_unreadable = @saved.is_unreadable

pub fn last_closed(answers: Str) -> Moment? { @saved.value.latest(answers) }

// Books the spares out and the left-over parts in. The start page then takes the ticket's place in
// the history, so that Back doesn't offer to book them again. `is_warned` says whether the page
// shows that the ticket has been closed before.
pub fn close(plan: Plan, answers: Str, is_warned: Bool) {
  if not may_book(answers, is_warned) {
    return toasts.show("A ticket with the same answers has just been closed.", kind: :warning)
  }

  stock.book(movements(plan)) catch refusal {
    return warn(refusal, "One of those spares has just been taken.")
  }

  closing = Closing { answers, at: Clock.now() }
  @saved.change(it => it.remember(closing))
  router.replace("/")
  offer_to_reopen(plan, closing)
}

pub fn may_book(answers: Str, is_warned: Bool) -> Bool {
  // This tab may not have heard yet of what another has closed.
  @saved.read_again()
  is_warned or last_closed(answers) is none
}

action offer_to_reopen(plan: Plan, closing: Closing) {
  overlap if running

  moves = movements(plan)
  summary = "Ticket closed: {moves.taken.size} out of the cupboard, {moves.returned.size} in."
  if not await toasts.show_with_button(summary, "Undo", kind: :success) { return }
  stock.unbook(moves) catch refusal {
    return warn(refusal, "That can't be undone, since a part that was put back has gone.")
  }

  @saved.change(it => it.forget(closing))
  router.push(link_to(closing.answers, marks: plan.marks))
}

fn warn(refusal: Refusal, if_missing: Str) {
  match refusal {
    :missing => toasts.show(if_missing, kind: :warning)
    :full(part) => stock.ask_to_retype(part)
  }
}

pub action copy_note(note: Text) {
  skip if running

  if await Clipboard.write(note) {
    toasts.show("The note is on the clipboard.", kind: :success)
  } else {
    toasts.show("This browser wouldn't copy the note.", kind: :error)
  }
}
