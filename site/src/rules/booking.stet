// What closing a ticket does to the cupboard, and how that's undone.
import ./catalog { Part }
import ./counting
import ./cupboard { Cupboard }
import ./desk { Piece }
import ./plan { Plan, how_many, how_many_from }
import ./rewiring { left_over }

// No part is lost or invented: the old desk, the old cupboard and what's bought add up to the new
// desk, the new cupboard and what's broken.
spec fn adds_up(before: Cupboard, plan: Plan, after: Cupboard) -> Bool {
  every part: Part {
    bought = how_many_from(:shop, part, plan.items)
    how_many(part, plan.present.pieces()) + before.count(part) + bought
      == how_many(part, plan.arrangement.desk.pieces()) + after.count(part) + broken(part, plan)
  }
}

spec fn broken(part: Part, plan: Plan) -> Int {
  plan.present.pieces().count(piece => piece.part == part and plan.marks.has(:broken(piece)))
}

// The pieces that the fix has no use for, and that aren't broken.
pub fn put_away(plan: Plan) -> List<Piece> {
  left_over(plan.present, plan.desk()).filter(piece => not plan.marks.has(:broken(piece)))
}

// Fails if one of the plan's spares has gone since it was made, or a count would get too large.
pub fn book(edit cupboard: Cupboard, plan: Plan) {
  claim succeeds == every part: Part {
    left = (old cupboard).count(part) - how_many_from(:cupboard, part, plan.items)
    left >= 0 and left + how_many(part, put_away(plan)) <= Size.largest()
  }

  claim if succeeds {
    adds_up(old cupboard, plan, cupboard)
  } else {
    identical(cupboard, old cupboard)
  }

  // Nobody later finds a broken piece on the shelf: no count gains more than the desk had sound.
  claim every part: Part {
    sound = plan.present.pieces().count(it => it.part == part and not plan.marks.has(:broken(it)))
    cupboard.count(part) <= (old cupboard).count(part) + sound
  }

  moves = movements(plan)
  cupboard.exchange(moves.taken, moves.returned)
}

// Fails if a part that was put back has gone again, or a count would get too large.
pub fn unbook(edit cupboard: Cupboard, plan: Plan) {
  claim succeeds == every part: Part {
    left = (old cupboard).count(part) - how_many(part, put_away(plan))
    left >= 0 and left + how_many_from(:cupboard, part, plan.items) <= Size.largest()
  }

  claim if succeeds {
    adds_up(cupboard, plan, old cupboard)
  } else {
    identical(cupboard, old cupboard)
  }

  moves = movements(plan)
  cupboard.exchange(moves.returned, moves.taken)
}

// What leaves the cupboard, and what goes into it.
pub data Movements { taken: List<Part>, returned: List<Part> }

pub fn movements(plan: Plan) -> Movements {
  claim every part: Part {
    taken = result.taken.count(it => it == part)
    returned = result.returned.count(it => it == part)
    taken == how_many_from(:cupboard, part, plan.items)
      and returned == how_many(part, put_away(plan))
      and how_many(part, plan.present.pieces()) + taken + how_many_from(:shop, part, plan.items)
        == how_many(part, plan.arrangement.desk.pieces()) + returned + broken(part, plan)
  }

  spec had = plan.present.pieces()
  spec used = plan.desk().pieces()
  idle = put_away(plan)
  prove every part: Part {
    how_many(part, used) + how_many(part, idle) + broken(part, plan)
      == how_many(part, had)
        + how_many_from(:cupboard, part, plan.items)
        + how_many_from(:shop, part, plan.items)
  } by {
    counting.sources_add_up(part, plan.items, had, used)
  }

  Movements {
    taken: plan.pieces_from(:cupboard).map(piece => piece.part),
    returned: idle.map(piece => piece.part),
  }
}
