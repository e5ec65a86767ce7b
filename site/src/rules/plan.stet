// Where an arrangement's parts come from, what it costs, and which of several to advise.
import ./arrangement { Arrangement, works }
import ./catalog { Part }
import ./cupboard { Cupboard }
import ./desk { Desk, Piece }

// The desk as it is today, and the spare parts that could go on it.
pub type Job {
  pub readonly present: Desk,
  pub readonly pieces: List<Piece>,
  pub readonly cupboard: Cupboard,
}
  claim @pieces == @present.pieces()

pub fn Job.new(present: Desk, cupboard: Cupboard) -> Job {
  claim result.present == present and identical(result.cupboard, cupboard)

  Job { present, pieces: present.pieces(), cupboard }
}

pub fn Job.on_desk(self, part: Part) -> Int { count_of(part, @pieces) }
pub fn Job.owned(self, part: Part) -> Int { @on_desk(part) + @cupboard.count(part) }

fn count_of(part: Part, pieces: [Piece]) -> Int { pieces.count(piece => piece.part == part) }

pub type Source = desk | cupboard | shop

// Where the next piece of this model comes from, once `used` of them have been found.
pub fn Job.source(self, part: Part, used: Int) -> Source {
  if used < @on_desk(part) { :desk } else if used < @owned(part) { :cupboard } else { :shop }
}

// Costs compare field by field: first the money that's spent, then the worth of the parts that
// leave the cupboard, and then how many plugs have to be put in.
pub data Cost { spent: Int = 0, from_stock: Int = 0, new_links: Int = 0 }
pub Cost is Ordered

pub data Item { piece: Piece, source: Source }

pub type Plan {
  pub readonly arrangement: Arrangement,
  pub readonly items: List<Item>,
  pub readonly cost: Cost,
}

pub fn Plan.desk(self) -> read Desk { @arrangement.desk }
pub fn Plan.buys(self) -> Bool { @items.any(item => item.source == :shop) }

pub fn Plan.pieces_from(self, source: Source) -> List<Piece> {
  @items.filter(item => item.source == source).map(item => item.piece)
}

fn Job.is_served_by(self, desk: Desk) -> Bool {
  claim result == has_same_machines(desk, @present)

  desk.laptop == @present.laptop
    and desk.screens.map(screen => screen.monitor) == @present.screens.map(screen => screen.monitor)
}

// Both desks have the same laptop, and the same monitor in each place.
spec fn has_same_machines(a: Desk, b: Desk) -> Bool {
  a.laptop == b.laptop
    and a.screens.size == b.screens.size
    and every number in 0..a.screens.size { a.screens[number].monitor == b.screens[number].monitor }
}

pub spec fn solves(job: Job, desk: Desk) -> Bool {
  has_same_machines(desk, job.present) and works(desk)
}

// The claims count by this, and the code by `count_of`, so that one slip can't change both.
pub spec fn how_many(part: Part, pieces: [Piece]) -> Int {
  pieces.count(piece => piece.part == part)
}

// The desk and the cupboard between them have enough of every part.
pub spec fn needs_only_existing_parts(job: Job, desk: Desk) -> Bool {
  every part: Part {
    how_many(part, desk.pieces()) <= how_many(part, job.pieces) + job.cupboard.count(part)
  }
}

pub spec fn is_in_stock(job: Job, items: [Item]) -> Bool {
  every part: Part { taken(part, items) <= job.cupboard.count(part) }
}

spec fn taken(part: Part, items: [Item]) -> Int {
  items.count(item => item.piece.part == part and item.source == :cupboard)
}

// Returns none if this wiring doesn't solve the job.
pub fn Job.plan(self, desk: Desk) -> Plan? {
  claim (result is not none) == solves(self, desk)
  claim if result is some(plan) { is_in_stock(self, plan.items) }
  claim if result is some(plan) {
    plan.desk() == desk
      and plan.buys() == not needs_only_existing_parts(self, desk)
      and plan.cost.spent >= 0
      and plan.buys() == (plan.cost.spent > 0)
  }

  if not @is_served_by(desk) { return none }
  arrangement = try Arrangement.of(desk)
  items = @find_parts(desk.pieces())
  links = @present.links()
  cost = Cost {
    spent: worth(items, :shop),
    from_stock: worth(items, :cupboard),
    new_links: desk.links().count(link => not links.has(link)),
  }

  Plan { arrangement, items, cost }
}

// The pieces that are on the desk have the lowest serials, so those are matched with the desk
// first.
fn Job.find_parts(self, pieces: [Piece]) -> List<Item> {
  claim is_in_stock(self, result)
  claim result.any(item => item.source == :shop)
    == any part: Part { count_of(part, pieces) > @owned(part) }

  in_order = pieces.sorted_by(piece => piece.serial)
  var items = List<Item>()
  for at, piece in in_order {
    invariant every part: Part {
      taken(part, items) <= @cupboard.count(part)
        and taken(part, items) <= max(0, count_of(part, in_order[..at]) - @on_desk(part))
    }

    invariant items.any(item => item.source == :shop)
      == any part: Part { count_of(part, in_order[..at]) > @owned(part) }

    items.push(Item { piece, source: @source(piece.part, count_of(piece.part, in_order[..at])) })
  }

  items
}

fn worth(items: [Item], source: Source) -> Int {
  claim result >= 0 and (result > 0) == items.any(item => item.source == source)

  items.sum(item => if item.source == source { item.piece.part.price } else { 0 })
}

// Checks each wiring that was tried, and picks the cheapest that works.
pub fn Job.cheapest(self, tried: [Desk]) -> Plan? {
  claim (result is none) == every desk in tried { not solves(self, desk) }
  claim if result is some(plan) {
    any desk in tried { @plan(desk) == plan }
  }

  claim if result is some(plan) {
    every desk in tried {
      if @plan(desk) is some(other) { plan.cost <= other.cost }
    }
  }

  claim if result is some(plan) and plan.buys() {
    every desk in tried {
      not (solves(self, desk) and needs_only_existing_parts(self, desk))
    }
  }

  var best: Plan? = none
  for at, desk in tried {
    invariant if best is some(plan) { plan.buys() == (plan.cost.spent > 0) }
    invariant every earlier in tried[..at] {
      if solves(self, earlier) and needs_only_existing_parts(self, earlier) {
        best is some(plan) and not plan.buys()
      }
    }

    plan = @plan(desk) else continue
    if best is some(so_far) and so_far.cost <= plan.cost { continue }
    best = plan
  }

  best
}
