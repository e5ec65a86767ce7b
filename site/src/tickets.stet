// Opening and closing tickets, and what this browser remembers of them.
import router
import storage
import widgets/toasts
import ./links { link_to_ticket }
import ./rules/booking { Movements }
import ./rules/catalog { Part }
import ./rules/closings { Closing, Closings }
import ./rules/cupboard { Refusal }
import ./rules/first_fixes { FirstFixes }
import ./rules/ticket { Ticket }
import ./stock

// These are kept apart from the cupboard, so that damage to one leaves the others.
live closings = storage.slot("closings", Closings())
live first_fixes = storage.slot("first-fixes", FirstFixes())

pub live are_closings_unreadable = @closings.is_unreadable

pub fn last_closed(ticket: Ticket) -> Moment? { @closings.value.latest(ticket.answers) }

pub fn first_fix(ticket: Ticket) -> Movements? { @first_fixes.value.of(ticket) }

pub fn open(ticket: Ticket, shown: Movements) {
  if @first_fixes.is_unreadable {
    toasts.show("The tickets' first fixes couldn't be read, so they start afresh.", kind: :warning)
  }

  @first_fixes.change(it => it.open(ticket, shown))
}

pub fn set_first_fix_if_forgotten(ticket: Ticket, shown: Movements) {
  @first_fixes.change(it => it.set_if_forgotten(ticket, shown))
}

// The fix on show can't be carried out, so the next one counts as the first, unless that's undone.
pub action report_missing(ticket: Ticket, part: Part, found: Size) {
  overlap if running

  // The count goes first, so that another tab with this ticket has the next fix when it hears.
  recount = stock.correct(part, found)
  first = @first_fixes.change(it => it.forget(ticket))
  if not await stock.offer_undo("{part.title}: {found} in the cupboard.", recount) { return }
  @first_fixes.change(it => it.restore_unless_closed(ticket, first))
}

// Books the spares out and the left-over parts in. The start page then takes the ticket's place in
// the history, so that Back doesn't offer to book them again. `is_warned` says whether the page
// shows that the ticket has been closed before.
pub fn close(ticket: Ticket, moves: Movements, is_warned: Bool) {
  if not may_book(ticket, is_warned) {
    return toasts.show("A ticket with the same answers has just been closed.", kind: :warning)
  }

  stock.book(moves) catch refusal {
    return warn(refusal, "One of those spares has just been taken.")
  }

  closing = Closing { answers: ticket.answers, at: Clock.now() }
  @closings.change(it => it.remember(closing))
  first = @first_fixes.change(it => it.forget(ticket))
  router.replace("/")
  offer_to_reopen(ticket, closing, moves, first)
}

pub fn may_book(ticket: Ticket, is_warned: Bool) -> Bool {
  // This tab may not have heard yet of what another has closed.
  @closings.read_again()
  is_warned or last_closed(ticket) is none
}

action offer_to_reopen(ticket: Ticket, closing: Closing, moves: Movements, first: Movements?) {
  overlap if running

  summary = "Ticket closed: {moves.taken.size} out of the cupboard, {moves.returned.size} in."
  if not await toasts.show_with_button(summary, "Undo", kind: :success) { return }
  stock.unbook(moves) catch refusal {
    return warn(refusal, "That can't be undone, since a part that was put back has gone.")
  }

  @closings.change(it => it.forget(closing))
  if first is some(fix) { @first_fixes.change(it => it.reopen(ticket, fix)) }
  router.push(link_to_ticket(ticket))
}

fn warn(refusal: Refusal, if_missing: Str) {
  match refusal {
    :missing => toasts.show(if_missing, kind: :warning)
    :full(part) => stock.ask_to_retype(part)
  }
}

pub action copy_note(note: Text) {
  skip if running

  if await Clipboard.write(note) {
    toasts.show("The note is on the clipboard.", kind: :success)
  } else {
    toasts.show("This browser wouldn't copy the note.", kind: :error)
  }
}
