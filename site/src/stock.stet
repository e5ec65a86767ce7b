// The cupboard, which is kept in this browser and shared by its tabs.
import storage
import widgets/dialog
import widgets/toasts
import ./rules/booking { Movements }
import ./rules/catalog { Part }
import ./rules/cupboard { Cupboard, Recount, Refusal }

// Far above any real stock, and far enough below the largest Size that retyping a count makes room.
const most_typed = 1_000_000

live saved = storage.slot("cupboard", Cupboard.usual())

pub live contents = @saved.value
pub live is_unreadable = @saved.is_unreadable

pub fn set_count(part: Part, count: Size) {
  if count > most_typed {
    return toasts.show("A count can be at most {most_typed.with_commas()}.", kind: :warning)
  }

  @saved.change(it => it.set(part, count))
}

pub fn add_one(part: Part) {
  @saved.change(it => it.put_in(part)) catch _ { ask_to_retype(part) }
}

pub fn ask_to_retype(part: Part) {
  toasts.show(
    "{part.title}: the count is too large to add to. Retype it in the cupboard.",
    kind: :warning,
  )
}

pub fn remove_one(part: Part) { @saved.change(it => _ = it.take_out(part)) }

// Each of these changes nothing if it fails.
pub fn book(moves: Movements) fails Refusal { @saved.change(it => booking.book(edit it, moves)) }

pub fn unbook(moves: Movements) fails Refusal {
  @saved.change(it => booking.unbook(edit it, moves))
}

// For when the list promised more than the shelf holds.
pub fn correct(part: Part, found: Size) -> Recount {
  @saved.change(it => {
    before = copy it
    it.set(part, found)
    Recount { before, after: it }
  })
}

pub action ask_to_reset() {
  overlap if running

  is_confirmed = await dialog.confirm(
    "Reset the stock?",
    detail: "Every part's count will be replaced with the usual one, including any that a search hides.",
    accept: "Replace every count",
    is_destructive: true,
  )
  if is_confirmed {
    _ = await offer_undo("The cupboard has its usual stock.", reset())
  }
}

pub fn reset() -> Recount {
  before = @saved.change(it => replace(edit it, Cupboard.usual()))
  Recount { before, after: Cupboard.usual() }
}

// Returns whether Undo was pressed.
pub fn offer_undo(summary: Text, recount: Recount) -> Bool {
  if not await toasts.show_with_button(summary, "Undo") { return false }
  for part in @saved.change(it => it.undo(recount)) {
    toasts.show(
      "{part.title}: the count has changed since, so it wasn't put back to {recount.before.count(part)}.",
      kind: :warning,
    )
  }

  true
}
