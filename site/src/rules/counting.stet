// Lemmas that get from which pieces a plan uses to how many of each model it uses.
import ./catalog { Part }
import ./desk { Piece }
import ./plan {
  Item, Job, how_many, how_many_from, is_in_stock, leaves_no_twin_idle, uses_the_cupboard_first,
}

// How many pieces of this model are in both lists.
spec fn in_both(part: Part, a: [Piece], b: [Piece]) -> Int {
  a.count(piece => piece.part == part and b.has(piece))
}

proof fn either_list_can_be_counted(part: Part, a: [Piece], b: [Piece]) {
  require a.all_distinct(it => it), b.all_distinct(it => it)
  claim in_both(part, a, b) == in_both(part, b, a)

  if a.last() is some(last) {
    rest = a[..a.size - 1]
    either_list_can_be_counted(part, rest, b)
  }
}

// The items list the pieces that are `used`, and mark those that the desk `had`.
pub spec fn itemizes(items: [Item], had: [Piece], used: [Piece]) -> Bool {
  had.all_distinct(it => it)
    and used.all_distinct(it => it)
    and is_permutation(items.map(item => item.piece), used)
    and every item in items { (item.source == :desk) == had.has(item.piece) }
}

// What's used is what the desk had, less what's left idle, plus what's fetched and bought.
pub proof fn sources_add_up(part: Part, items: [Item], had: [Piece], used: [Piece]) {
  require itemizes(items, had, used)
  claim how_many(part, used) + had.count(piece => piece.part == part and not used.has(piece))
    == how_many(part, had)
      + how_many_from(:cupboard, part, items)
      + how_many_from(:shop, part, items)

  either_list_can_be_counted(part, had, used)
  listed = items.map(item => item.piece)
  prove in_both(part, listed, had) == how_many_from(:desk, part, items)
  prove how_many(part, listed)
    == how_many_from(:desk, part, items)
      + how_many_from(:cupboard, part, items)
      + how_many_from(:shop, part, items)
}

pub proof fn buying_means_a_shortage(job: Job, used: [Piece], items: [Item]) {
  require itemizes(items, job.pieces, used)
  require is_in_stock(job, items), uses_the_cupboard_first(job, items)

  spec buys = items.any(item => item.source == :shop)
  spec has_enough = every part: Part {
    how_many(part, used) <= how_many(part, job.pieces) + job.cupboard.count(part)
  }

  claim if not buys { has_enough }
  claim if buys and leaves_no_twin_idle(job.pieces, used) { not has_enough }

  prove every part: Part {
    if not buys {
      how_many(part, used) <= how_many(part, job.pieces) + job.cupboard.count(part)
    }
  } by {
    sources_add_up(part, items, job.pieces, used)
  }

  if items.first_where(item => item.source == :shop) is some(bought) {
    sources_add_up(bought.piece.part, items, job.pieces, used)
    prove how_many_from(:shop, bought.piece.part, items) > 0
  }
}
