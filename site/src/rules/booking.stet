// What closing a ticket does to the cupboard, and how that's undone.
import json { Json }
import ./catalog { Part }
import ./counting
import ./cupboard { Cupboard }
import ./desk { Piece }
import ./plan { Plan, how_many, how_many_from }
import ./rewiring { left_over }

// What a fix takes from the cupboard, buys, and puts into the cupboard. Each list is in the
// catalog's order, so two fixes that move the same parts are equal.
pub data Movements { taken: List<Part>, bought: List<Part>, returned: List<Part> }
pub Movements is Json

spec fn are_those_of(moves: Movements, plan: Plan) -> Bool {
  every part: Part {
    taken = moves.taken.count(it => it == part)
    bought = moves.bought.count(it => it == part)
    returned = moves.returned.count(it => it == part)
    taken == how_many_from(:cupboard, part, plan.items)
      and bought == how_many_from(:shop, part, plan.items)
      and returned == how_many(part, put_away(plan))
      and how_many(part, plan.present.pieces()) + taken + bought
        == how_many(part, plan.arrangement.desk.pieces()) + returned + broken(part, plan)
  }
}

// No part is lost or invented: the old desk, the old cupboard and what's bought add up to the new
// desk, the new cupboard and what's broken.
spec fn adds_up(before: Cupboard, plan: Plan, after: Cupboard) -> Bool {
  every part: Part {
    bought = how_many_from(:shop, part, plan.items)
    how_many(part, plan.present.pieces()) + before.count(part) + bought
      == how_many(part, plan.arrangement.desk.pieces()) + after.count(part) + broken(part, plan)
  }
}

spec fn broken(part: Part, plan: Plan) -> Int {
  plan.present.pieces().count(piece => piece.part == part and plan.marks.has(:broken(piece)))
}

// The pieces that the fix has no use for, and that aren't broken.
pub fn put_away(plan: Plan) -> List<Piece> {
  left_over(plan.present, plan.desk()).filter(piece => not plan.marks.has(:broken(piece)))
}

// Fails if one of the fix's spares has gone since it was advised, or a count would get too large.
pub fn book(edit cupboard: Cupboard, moves: Movements) {
  claim succeeds == every part: Part {
    left = (old cupboard).count(part) - moves.taken.count(it => it == part)
    left >= 0 and left + moves.returned.count(it => it == part) <= Size.largest()
  }

  claim if fails { identical(cupboard, old cupboard) }

  // This holds whatever the cupboard had when the plan was made.
  claim every plan: Plan {
    if succeeds and are_those_of(moves, plan) { adds_up(old cupboard, plan, cupboard) }
  }

  // Nobody later finds a broken piece on the shelf: no count gains more than the desk had sound.
  claim every plan: Plan {
    if are_those_of(moves, plan) {
      every part: Part {
        sound =
          plan.present.pieces().count(it => it.part == part and not plan.marks.has(:broken(it)))
        cupboard.count(part) <= (old cupboard).count(part) + sound
      }
    }
  }

  cupboard.exchange(moves.taken, moves.returned)
}

// Fails if a part that was put back has gone again, or a count would get too large.
pub fn unbook(edit cupboard: Cupboard, moves: Movements) {
  claim succeeds == every part: Part {
    left = (old cupboard).count(part) - moves.returned.count(it => it == part)
    left >= 0 and left + moves.taken.count(it => it == part) <= Size.largest()
  }

  claim if fails { identical(cupboard, old cupboard) }
  claim every plan: Plan {
    if succeeds and are_those_of(moves, plan) { adds_up(cupboard, plan, old cupboard) }
  }

  cupboard.exchange(moves.returned, moves.taken)
}

pub fn movements(plan: Plan) -> Movements {
  claim are_those_of(result, plan)

  spec had = plan.present.pieces()
  spec used = plan.desk().pieces()
  idle = put_away(plan)
  prove every part: Part {
    how_many(part, used) + how_many(part, idle) + broken(part, plan)
      == how_many(part, had)
        + how_many_from(:cupboard, part, plan.items)
        + how_many_from(:shop, part, plan.items)
  } by {
    counting.sources_add_up(part, plan.items, had, used)
  }

  Movements {
    taken: models(plan.pieces_from(:cupboard)),
    bought: models(plan.pieces_from(:shop)),
    returned: models(idle),
  }
}

fn models(pieces: [Piece]) -> List<Part> {
  claim every part: Part { result.count(it => it == part) == how_many(part, pieces) }

  pieces.map(piece => piece.part).sorted_by(part => Int(part))
}
