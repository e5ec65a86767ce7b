// The steps that turn one desk into another.
import ./desk { Desk, Link, Piece }

// Removing a piece undoes all of its links.
pub type Step = remove(Piece) | unplug(Link) | plug(Link)

// Whatever is in the way comes out before anything goes in.
pub fn steps(from: Desk, to: Desk) -> List<Step> {
  (before, after) = (from.links(), to.links())
  removed = left_over(from, to)
  unplugged = before.filter(link => not link.is_seated_in(after) and not involves(link, removed))
  plugged = after.filter(link => not link.is_seated_in(before))

  removed.map(piece => Step.remove(piece))
    + unplugged.map(link => Step.unplug(link))
    + plugged.map(link => Step.plug(link))
}

// The pieces that the new desk has no use for.
pub fn left_over(from: Desk, to: Desk) -> List<Piece> {
  kept = to.pieces()
  from.pieces().filter(piece => not kept.has(piece))
}

fn involves(link: Link, pieces: [Piece]) -> Bool { pieces.any(piece => link.involves(piece)) }
