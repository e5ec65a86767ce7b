// Where an arrangement's parts come from, what it costs, and which of several to advise.
import ./arrangement { Arrangement, works }
import ./catalog { Part }
import ./cupboard { Cupboard }
import ./desk { Desk, Piece, is_same_seat }
import ./marks { Mark, are_respected, respects, the_right_pieces_are_kept }
import ./counting

// The desk as it is today, and the spare parts that could go on it. `pieces` has those on the desk
// that aren't broken.
pub type Job {
  pub readonly present: Desk,
  pub readonly marks: List<Mark>,
  pub readonly pieces: List<Piece>,
  pub readonly cupboard: Cupboard,
}
  claim @pieces == @present.pieces().filter(piece => not @marks.has(:broken(piece)))
  claim @pieces.all_distinct(it => it)

pub fn Job.new(present: Desk, cupboard: Cupboard, marks: [Mark] = []) -> Job {
  claim result.present == present and result.marks == marks and identical(result.cupboard, cupboard)

  pieces = present.pieces().filter(piece => not marks.has(:broken(piece)))
  Job { present, marks, pieces, cupboard }
}

// The same job, if no dock had to stay and no socket were taken.
pub fn Job.without_restrictions(self) -> Job {
  claim result.present == @present and identical(result.cupboard, @cupboard)
  claim every mark: Mark {
    result.marks.has(mark) == (mark is :broken(_) and @marks.has(mark))
  }

  Job { ..self, marks: @marks.filter(mark => mark is :broken(_)) }
}

pub fn Job.on_desk(self, part: Part) -> Int { count_of(part, @pieces) }
pub fn Job.owned(self, part: Part) -> Int { @on_desk(part) + @cupboard.count(part) }

fn count_of(part: Part, pieces: [Piece]) -> Int { pieces.count(piece => piece.part == part) }

pub type Source = desk | cupboard | shop

// Costs compare field by field: first the money that's spent, then the worth of the parts that
// leave the cupboard, and then how many plugs have to be put in.
pub data Cost { spent: Int = 0, from_stock: Int = 0, new_links: Int = 0 }
pub Cost is Ordered

// What README.md means by "cheapest". It's spelled out, so that it doesn't follow the fields'
// order.
pub spec fn is_no_dearer(a: Cost, b: Cost) -> Bool {
  if a.spent != b.spent { return a.spent < b.spent }
  if a.from_stock != b.from_stock { return a.from_stock < b.from_stock }
  a.new_links <= b.new_links
}

pub data Item { piece: Piece, source: Source }

// How to get from the `present` desk to one that works.
pub type Plan {
  pub readonly present: Desk,
  pub readonly marks: List<Mark>,
  pub readonly arrangement: Arrangement,
  pub readonly items: List<Item>,
  pub readonly cost: Cost,
}
  claim respects(@arrangement.desk, @marks)
  // Nobody is told to use a broken piece again, and no dock that has to stay is sent away.
  claim every item in @items { not @marks.has(:broken(item.piece)) }
  claim every dock: Piece {
    if @marks.has(:stays(dock)) { @arrangement.desk.pieces().has(dock) }
  }
  // There's one item for each piece of the arrangement, and no others.
  claim is_permutation(@items.map(item => item.piece), @arrangement.desk.pieces())
  // An item is marked as the desk's just if that very piece is on the desk today.
  claim every item in @items { (item.source == :desk) == @present.pieces().has(item.piece) }
  claim @cost.spent == price_of_all_from(:shop, @items)
  claim @cost.from_stock == price_of_all_from(:cupboard, @items)
  // A plug is new unless it's in that socket today.
  claim @cost.new_links == @arrangement.desk.links().count(link => {
    not any today in @present.links() { is_same_seat(link, today) }
  })

pub spec fn changes_nothing(plan: Plan) -> Bool {
  plan.arrangement.desk == plan.present
    and plan.cost == Cost { spent: 0, from_stock: 0, new_links: 0 }
    and every item in plan.items { item.source == :desk }
}

spec fn price_of_all_from(source: Source, items: [Item]) -> Int {
  items.filter(item => item.source == source).sum(item => Int(item.piece.part.price))
}

pub fn Plan.desk(self) -> read Desk { @arrangement.desk }

pub fn Plan.buys(self) -> Bool {
  claim result == (@cost.spent > 0)

  @items.any(item => item.source == :shop)
}

pub fn Plan.pieces_from(self, source: Source) -> List<Piece> {
  claim every piece: Piece { result.has(piece) == @items.has(Item { piece, source }) }
  claim every part: Part {
    how_many(part, result) == how_many_from(source, part, @items)
  }

  // The total that's quoted is what the shopping list comes to.
  claim if source == :shop { result.sum(piece => Int(piece.part.price)) == @cost.spent }

  @items.filter(item => item.source == source).map(item => item.piece)
}

fn Job.is_served_by(self, desk: Desk) -> Bool {
  claim result == has_same_machines(desk, @present)

  desk.laptop == @present.laptop
    and desk.screens.map(screen => screen.monitor) == @present.screens.map(screen => screen.monitor)
}

// Both desks have the same laptop, and the same monitor in each place.
spec fn has_same_machines(a: Desk, b: Desk) -> Bool {
  a.laptop == b.laptop
    and a.screens.size == b.screens.size
    and every number in 0..a.screens.size { a.screens[number].monitor == b.screens[number].monitor }
}

pub spec fn solves(job: Job, desk: Desk) -> Bool {
  has_same_machines(desk, job.present) and works(desk) and respects(desk, job.marks)
}

// The claims count by this, and the code by `count_of`, so that one slip can't change both.
pub spec fn how_many(part: Part, pieces: [Piece]) -> Int {
  pieces.count(piece => piece.part == part)
}

// The desk and the cupboard between them have enough of every part.
pub spec fn needs_only_existing_parts(job: Job, desk: Desk) -> Bool {
  every part: Part {
    how_many(part, desk.pieces()) <= how_many(part, job.pieces) + job.cupboard.count(part)
  }
}

pub fn Job.would_idle_a_twin(self, desk: Desk) -> Bool {
  claim result == not uses_the_desk_first(self, desk)

  used = desk.pieces()
  used.any(piece => {
    not @pieces.has(piece) and @pieces.any(twin => twin.part == piece.part and not used.has(twin))
  })
}

// No piece is fetched while one of the same model, which is on the desk already, goes unused.
pub spec fn uses_the_desk_first(job: Job, desk: Desk) -> Bool {
  leaves_no_twin_idle(job.pieces, desk.pieces())
}

pub spec fn leaves_no_twin_idle(had: [Piece], used: [Piece]) -> Bool {
  every fetched in used {
    every twin in had {
      if fetched.part == twin.part and not had.has(fetched) { used.has(twin) }
    }
  }
}

pub spec fn is_in_stock(job: Job, items: [Item]) -> Bool {
  every part: Part {
    how_many_from(:cupboard, part, items) <= job.cupboard.count(part)
  }
}

// A part is bought only once every spare of that model has been taken.
pub spec fn uses_the_cupboard_first(job: Job, items: [Item]) -> Bool {
  every part: Part {
    if how_many_from(:shop, part, items) > 0 {
      how_many_from(:cupboard, part, items) == job.cupboard.count(part)
    }
  }
}

pub spec fn how_many_from(source: Source, part: Part, items: [Item]) -> Int {
  items.count(item => item.piece.part == part and item.source == source)
}

// Returns none if this wiring doesn't solve the job.
pub fn Job.plan(self, desk: Desk) -> Plan? {
  claim (result is not none) == solves(self, desk)
  claim if result is some(plan) {
    is_in_stock(self, plan.items) and uses_the_cupboard_first(self, plan.items)
  }

  claim if result is some(plan) {
    plan.present == @present
      and plan.marks == @marks
      and plan.desk() == desk
      and plan.cost.spent >= 0
      and plan.buys() == (plan.cost.spent > 0)
  }

  claim if result is some(plan) and not plan.buys() { needs_only_existing_parts(self, desk) }
  claim if result is some(plan) and plan.buys() and uses_the_desk_first(self, desk) {
    not needs_only_existing_parts(self, desk)
  }

  // It's free to leave the desk as it is.
  claim if result is some(plan) and desk == @present { changes_nothing(plan) }

  if not @is_served_by(desk) or not are_respected(@marks, desk) { return none }
  arrangement = try Arrangement.of(desk)
  items = @find_parts(desk.pieces())
  proof the_right_pieces_are_kept(desk, @marks)
  prove every piece in desk.pieces() { @pieces.has(piece) == @present.pieces().has(piece) }
  proof counting.buying_means_a_shortage(self, desk.pieces(), items)
  prove if desk == @present {
    every item in items { item.source == :desk }
  }

  links = @present.links()
  cost = Cost {
    spent: worth(items, :shop),
    from_stock: worth(items, :cupboard),
    new_links: desk.links().count(link => not link.is_seated_in(links)),
  }

  Plan { present: @present, marks: @marks, arrangement, items, cost }
}

// Of several pieces of one model, those with the lowest serials get the spares.
fn Job.find_parts(self, pieces: [Piece]) -> List<Item> {
  claim is_permutation(result.map(item => item.piece), pieces)
  claim every item in result { (item.source == :desk) == @pieces.has(item.piece) }
  claim is_in_stock(self, result) and uses_the_cupboard_first(self, result)

  in_order = pieces.sorted_by(piece => piece.serial)
  var items = List<Item>()
  for at, piece in in_order {
    invariant items.map(item => item.piece) == in_order[..at]

    fetched = items.count(item => item.piece.part == piece.part and item.source == :cupboard)
    has_spare = fetched < @cupboard.count(piece.part)
    source: Source = if @pieces.has(piece) { :desk } else if has_spare { :cupboard } else { :shop }
    items.push(Item { piece, source })
  }

  items
}

fn worth(items: [Item], source: Source) -> Int {
  claim result == price_of_all_from(source, items)
  claim result >= 0 and (result > 0) == items.any(item => item.source == source)

  items.sum(item => if item.source == source { item.piece.part.price } else { 0 })
}

// Checks each wiring that was tried, and picks the cheapest that works.
pub fn Job.cheapest(self, tried: [Desk]) -> Plan? {
  claim (result is none) == every desk in tried { not solves(self, desk) }
  claim if result is some(plan) {
    any desk in tried { @plan(desk) == plan }
  }

  claim if result is some(plan) {
    every desk in tried {
      if @plan(desk) is some(other) { is_no_dearer(plan.cost, other.cost) }
    }
  }

  // The present wiring costs nothing, so if it works and comes first, it wins any tie.
  claim if tried.size > 0 and tried[0] == @present and solves(self, @present) {
    result is some(plan) and changes_nothing(plan)
  }

  claim if result is some(plan) and plan.buys() {
    every desk in tried {
      not (solves(self, desk)
        and uses_the_desk_first(self, desk)
        and needs_only_existing_parts(self, desk))
    }
  }

  var best: Plan? = none
  for at, desk in tried {
    invariant if at > 0 and tried[0] == @present and solves(self, @present) {
      best is some(plan) and changes_nothing(plan)
    }

    invariant every earlier in tried[..at] {
      if solves(self, earlier)
          and uses_the_desk_first(self, earlier)
          and needs_only_existing_parts(self, earlier) {
        best is some(plan) and not plan.buys()
      }
    }

    // Nothing so far is cheaper than the best. The prover doesn't always find this by itself.
    invariant every earlier in tried[..at] {
      if @plan(earlier) is some(other) {
        best is some(plan) and is_no_dearer(plan.cost, other.cost)
      }
    }

    plan = @plan(desk) else continue

    // No plan costs less than nothing, so none can beat leaving the desk alone.
    prove plan.cost.spent >= 0 and plan.cost.from_stock >= 0 and plan.cost.new_links >= 0
    if best is some(so_far) and so_far.cost <= plan.cost { continue }
    best = plan
  }

  best
}
