// The first fix that this browser showed for each of the tickets that were opened last.
import json { Json }
import ./booking { Movements }
import ./ticket { Ticket }

const remembered = 100

// `ticket` is a ticket's id. It keeps its place when its fix is forgotten, so a tab that still
// shows it can give it another without pushing any ticket out.
data Opened { ticket: Text, fix: Movements? }
Opened is Json

// The one that was opened longest ago is first.
pub type FirstFixes { all: List<Opened> = [] }
pub FirstFixes is Json

pub fn FirstFixes.new() -> FirstFixes { FirstFixes {} }

pub fn FirstFixes.of(self, ticket: Ticket) -> Movements? {
  @all.last_where(opened => opened.ticket == ticket.id)?.fix
}

// `shown` becomes the ticket's first fix, unless it has one.
pub fn FirstFixes.open(edit self, ticket: Ticket, shown: Movements) {
  claim @of(ticket) == ((old self).of(ticket) else shown)

  // It's now the latest, and the 99 others that were opened last are as they were.
  spec others = (old @all).filter(opened => opened.ticket != ticket.id)
  claim @all.last()?.ticket == ticket.id
  claim @all[..@all.size - 1] == if others.size <= 99 { others } else { others[others.size - 99..] }

  fix = @of(ticket) else shown
  @all.retain(opened => opened.ticket != ticket.id)
  @all.push(Opened { ticket: ticket.id, fix })
  @all.remove_range(0, max(0, @all.size - remembered))
}

// Returns the fix that the ticket had, for an Undo to bring back.
pub fn FirstFixes.forget(edit self, ticket: Ticket) -> Movements? {
  claim result == (old self).of(ticket) and @of(ticket) is none

  @replace(ticket, none)
}

// Unlike `open`, this doesn't count as opening the ticket, so it pushes no other out.
pub fn FirstFixes.set_if_forgotten(edit self, ticket: Ticket, shown: Movements) {
  if @of(ticket) is none { _ = @replace(ticket, shown) }
}

// Undoes `forget` for a ticket that stayed open, and so has been given its next fix. One that has
// none has been closed meanwhile, and stays forgotten.
pub fn FirstFixes.restore_unless_closed(edit self, ticket: Ticket, forgotten: Movements?) {
  claim @of(ticket) == if (old self).of(ticket) is none { none } else { forgotten }

  if @of(ticket) is not none { _ = @replace(ticket, forgotten) }
}

// Undoes `forget` for a ticket that was closed.
pub fn FirstFixes.reopen(edit self, ticket: Ticket, forgotten: Movements) {
  claim @of(ticket) == forgotten

  // Opening gives the ticket a place again, if it has been pushed out. But it would keep a fix that
  // another tab has set since the closing, so that's then replaced.
  @open(ticket, forgotten)
  _ = @replace(ticket, forgotten)
}

// Returns the fix that the ticket had. It does nothing for a ticket that isn't remembered.
fn FirstFixes.replace(edit self, ticket: Ticket, take fix: Movements?) -> Movements? {
  claim result == (old self).of(ticket)
  claim if (old @all).any(opened => opened.ticket == ticket.id) { @of(ticket) == fix }
  claim @all.map(opened => opened.ticket) == (old @all).map(opened => opened.ticket)
  claim every at, opened in old @all { opened.ticket == ticket.id or @all[at] == opened }

  at = try @all.find_last_where(opened => opened.ticket == ticket.id)
  replace(edit @all[at].fix, fix)
}
