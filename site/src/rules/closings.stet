// The tickets that have been closed in this browser.
import json { Json }

const remembered = 100

// Older ones are kept as well, so that one that's pushed out by a closing is back if that's undone.
const kept = 2 * remembered

// `answers` is the address of the ticket's interview.
pub data Closing { answers: Text, at: Moment }
pub Closing is Json

// The oldest is first.
pub type Closings { all: List<Closing> = [] }
pub Closings is Json

pub fn Closings.new() -> Closings { Closings {} }

// When a ticket with these answers was last closed, if that's remembered.
pub fn Closings.latest(self, answers: Str) -> Moment? {
  @all[max(0, @all.size - remembered)..].last_where(closing => closing.answers == answers)?.at
}

pub fn Closings.remember(edit self, closing: Closing) {
  @all.push(closing)
  @all.remove_range(0, max(0, @all.size - kept))
}

pub fn Closings.forget(edit self, closing: Closing) {
  if @all.find_last_where(other => other == closing) is some(at) { _ = @all.remove(at) }
}
