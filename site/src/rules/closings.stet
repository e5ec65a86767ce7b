// The tickets that have been closed in this browser.
import json { Json }

const remembered = 100

// Older ones are kept as well, so that one that's pushed out by a closing is back if that's undone.
const kept = 2 * remembered

// It has no marks, since the warning about closing twice disregards them.
pub data Closing { answers: Text, at: Moment }
pub Closing is Json

// The oldest is first.
pub type Closings { all: List<Closing> = [] }
pub Closings is Json

pub fn Closings.new() -> Closings { Closings {} }

// This isn't written with `remembered`, so that a change to the code can't change the rule too.
spec fn last_hundred(all: [Closing]) -> [Closing] {
  if all.size <= 100 { all } else { all[all.size - 100..] }
}

// When a ticket with these answers was last closed, if that's remembered.
pub fn Closings.latest(self, answers: Str) -> Moment? {
  spec alike = last_hundred(@all).filter(closing => closing.answers == answers)
  claim if alike.is_empty() { result is none } else { result == alike[alike.size - 1].at }

  @all[max(0, @all.size - remembered)..].last_where(closing => closing.answers == answers)?.at
}

pub fn Closings.remember(edit self, closing: Closing) {
  // The last 100 before it are still there too, for when it's undone.
  claim @all.last() == closing and last_hundred(@all[..@all.size - 1]) == last_hundred(old @all)

  @all.push(closing)
  @all.remove_range(0, max(0, @all.size - kept))
}

pub fn Closings.forget(edit self, closing: Closing) {
  claim if (old @all).has(closing) {
    any at, other in old @all {
      other == closing and @all == (old @all)[..at] + (old @all)[at + 1..]
    }
  } else {
    @all == old @all
  }

  if @all.find_last_where(other => other == closing) is some(at) { _ = @all.remove(at) }
}
