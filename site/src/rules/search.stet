// Looks for arrangements, by plugging in the docks that have to stay, and then wiring one screen
// after another outward from the laptop. It gives up on a branch once that can't work, or can't
// beat the best so far. Nothing here is trusted, since plan.stet checks and prices whatever it
// finds.
import ./catalog { Monitor, Part }
import ./desk { Desk, Device, Jack, Link, Piece, Screen, max_pieces }
import ./passes { PartPricing, Pass, PlugCounting }
import ./plan { Cost, Job, uses_the_desk_first }
import ./ports { Port }
import ./sizes { need_on, planned_size }
import ./splitters { has_no_lone_splitter, without_lone_splitters }

const dock_leads = Part.all.filter(part => part.role == :dock_lead)

pub type Scope = existing_parts | whole_catalog

// Returns the arrangements that looked cheapest when they were found, if any were.
pub fn search(job: Job, scope: Scope) -> List<Desk> {
  claim every desk in result {
    uses_the_desk_first(job, desk) and has_no_lone_splitter(desk)
  }

  setup = set_up(job, scope)
  empty = Desk { laptop: job.present.laptop }

  var pricing = Search { job, setup, pass: PartPricing(), desk: empty }
  pricing.try_every_wiring()
  priced = pricing.pass.cheapest else return []

  var counting = Search { job, setup, pass: PlugCounting(priced, job.present.links()), desk: empty }
  while not counting.pass.is_over() {
    counting.try_every_wiring()
    counting.pass.allow_another_plug()
  }

  counting.found
}

// What's worked out once, for both passes. The screens are wired in `order`, and `needs_a_plug`
// says, in that order, which of them are sure to get a new one.
data Setup {
  scope: Scope,
  staying: List<Piece>,
  order: List<Int>,
  needs_a_plug: List<Bool>,
  entries: List<Entry>,
  present_pieces: List<Piece>,
  graphics_outlays: List<Cost>,
}

fn set_up(job: Job, scope: Scope) -> Setup {
  order = hardest_first(job.present)
  Setup {
    scope,
    staying: job.pieces.filter(piece => job.marks.has(:stays(piece))),
    order,
    needs_a_plug: order.map(number => not can_keep_its_plug(job, job.present.screens[number])),
    entries: entries(job, scope),
    present_pieces: job.present.pieces(),
    graphics_outlays: graphics_outlays(job),
  }
}

// The screens' numbers. The one that needs the most has the fewest ways to be wired, so beginning
// with it finds dead ends early.
fn hardest_first(desk: Desk) -> List<Int> {
  numbers = List.filled_by(desk.screens.size, number => number)
  numbers.sorted_by(number => -planned_size(desk.laptop, desk.screens[number].monitor).rate)
}

// A port by which a picture can enter a part.
data Entry { part: Part, index: Int, port: Port }

// What's owned or cheap comes first, so that a good answer is found early and cuts the rest short.
fn entries(job: Job, scope: Scope) -> List<Entry> {
  var found = List<Entry>()
  for part in Part.all.sorted_by(part => (job.owned(part) == 0, part.price)) {
    if scope == :existing_parts and job.owned(part) == 0 { continue }
    for jack in Device.piece(Piece { part }).jacks() {
      if jack.port().flow == :output or jack.is_twin_end() { continue }
      found.push(Entry { part, index: jack.index, port: jack.port() })
    }
  }

  found
}

// What USB graphics would cost, for each model that fits, if there are more screens than the laptop
// can draw and send. Without this, every way to wire the other screens would look free until the
// very end. If the laptop needs no help, the one outlay is nothing.
fn graphics_outlays(job: Job) -> List<Cost> {
  laptop = job.present.laptop
  free = Device.laptop(laptop).jacks().filter(jack => not job.marks.has(:taken(jack)))
  sent = free.sum(jack => if jack.port().rate > 0 { jack.port().pictures } else { 0 })
  if job.present.screens.size <= min(laptop.pictures, sent) { return [Cost {}] }
  fitting = Part.all.filter(part => {
    part.kind == :graphics and free.any(jack => jack.port().fits(part.inlet()))
  })

  fitting.map(part => with_part(job, Cost {}, part, 0))
}

// Whether the plug that's in this screen today could stay there.
fn can_keep_its_plug(job: Job, screen: Screen) -> Bool {
  link = screen.chain.last() else return false
  link.from.device is :piece(piece)
    and job.pieces.has(piece)
    and link.from.port().flow != :input
    and link.from.port().shape != :vga
    and link.rate() >= planned_size(job.present.laptop, screen.monitor).rate
}

// Adds one more of a model, of which `used` are in use already.
fn with_part(job: Job, cost: Cost, part: Part, used: Int) -> Cost {
  if used < job.on_desk(part) { return cost }
  if used < job.owned(part) {
    return Cost { ..cost, from_stock: cost.from_stock + part.price }
  }

  Cost { ..cost, spent: cost.spent + part.price }
}

// One pass through the wirings. `desk` has the screens that are wired so far, and `chain` is what's
// built of the next one's. `in_use` has the pieces of both. The docks that have to stay count as
// parked until the desk is finished, even once they have screens. `found` has each finished desk
// that the pass has accepted.
type Search<P: Pass> {
  job: Job,
  setup: Setup,
  pass: P,
  desk: Desk,
  chain: List<Link> = [],
  in_use: List<Piece> = [],
  found: List<Desk> = [],
}
  claim every desk in @found {
    uses_the_desk_first(@job, desk) and has_no_lone_splitter(desk)
  }
  claim every method { identical(@job, old @job) }

fn Search.try_every_wiring(edit self) { @seat_next_dock(Cost {}) }

fn Search.seat_next_dock(edit self, cost: Cost) {
  dock = @setup.staying.get(@desk.parked.size) else return @wire_next_screen(cost)
  inlet = dock.inlet()
  for socket in @free_outputs() {
    if socket.port().shape != :usb_c { continue }
    if socket.port().fits(inlet.port()) {
      @try_seat([dock], [Link { from: socket, to: inlet }], cost)
      continue
    }

    for cable in dock_leads.flat_map(part => @unused(part)) {
      chain = [
        Link { from: socket, to: cable.inlet() },
        Link { from: cable.outlets()[0], to: inlet },
      ]
      @try_seat([cable, dock], chain, cost)
    }
  }
}

// Each link of the chain leads into one of the pieces.
fn Search.try_seat(edit self, pieces: [Piece], chain: [Link], cost: Cost) {
  var total = cost
  for at, piece in pieces {
    total = @within_budget(@with_piece(total, piece), chain[at]) else return
  }

  @desk.parked.push(chain)
  @in_use.extend(pieces)
  @seat_next_dock(total)
  @in_use.truncate(@in_use.size - pieces.size)
  _ = @desk.parked.pop()
}

fn Search.wire_next_screen(edit self, cost: Cost) {
  if @desk.screens.size == @job.present.screens.size { return @finish(cost) }

  waiting = @waiting_for_a_branch()
  for jack in @free_outputs() {
    @chain = @desk.chain_to(jack.device)
    branches_owed = waiting.count(link => not @chain.has(link))
    if branches_owed <= @later_screens() and @chain.all(link => @has_room(link)) {
      @go_on_from(jack, cost)
    }
  }
}

fn Search.finish(edit self, cost: Cost) {
  desk = without_lone_splitters(@finished_desk())

  // `finished_desk` isn't trusted to have used every idle twin.
  if @job.would_idle_a_twin(desk) { return }
  new_links = desk.links().count(link => not @pass.is_seated(link))
  if @pass.accept(Cost { ..cost, new_links }) { @found.push(desk) }
}

fn Search.free_outputs(self) -> List<Jack> {
  @desk.free_outputs().filter(jack => not @job.marks.has(:taken(jack)))
}

fn Search.next_number(self) -> Int { @setup.order[@desk.screens.size] }
fn Search.next_monitor(self) -> Monitor { @job.present.screens[@next_number()].monitor }
fn Search.later_screens(self) -> Int { @setup.order.size - @desk.screens.size - 1 }

// Puts the screens back in their order, and the desk's idle pieces in the place of stand-ins.
fn Search.finished_desk(self) -> Desk {
  var desk = copy @desk
  for at, number in @setup.order { desk.screens[number] = @desk.screens[at] }
  desk.parked.retain(chain => @desk.screens_on(chain[0]) == 0)

  var stand_ins = @in_use.filter(piece => not @job.pieces.has(piece))
  for idle in @job.pieces.filter(piece => not @in_use.has(piece)) {
    at = stand_ins.find_last_where(piece => piece.part == idle.part) else continue
    desk.swap_piece(stand_ins.remove(at), idle)
  }

  desk
}

// Tries the screen itself at the end of the chain, and then each piece that fits there.
fn Search.go_on_from(edit self, open: Jack, cost: Cost) {
  for socket in Device.screen(@next_number(), @next_monitor()).jacks() {
    @try_screen(Link { from: open, to: socket }, cost)
  }

  if @chain.size >= max_pieces { return }
  for at in 0..@setup.entries.size {
    if not @setup.entries[at].port.fits(open.port()) { continue }
    (part, index) = (@setup.entries[at].part, @setup.entries[at].index)
    for piece in @unused(part) {
      @try_piece(piece, Link { from: open, to: Jack { device: :piece(piece), index } }, cost)
    }
  }
}

fn Search.try_screen(edit self, link: Link, cost: Cost) {
  if not @can_add(link) { return }
  total = @within_budget(cost, link) else return

  monitor = @next_monitor()
  chain = copy @chain
  @desk.screens.push(Screen { monitor, chain: chain + [link] })
  @wire_next_screen(total)
  _ = @desk.screens.pop()
  @chain = chain
}

fn Search.try_piece(edit self, piece: Piece, link: Link, cost: Cost) {
  if not @can_add(link) { return }
  total = @within_budget(@with_piece(cost, piece), link) else return

  @chain.push(link)
  @in_use.push(piece)
  for exit in link.to.device.jacks() {
    if exit != link.to { @go_on_from(exit, total) }
  }

  _ = @in_use.pop()
  _ = @chain.pop()
}

// Where twins are told apart, each such piece on the desk is worth trying, since one may be plugged
// in where it's needed. The last is a stand-in for any other: one of those that's still idle at the
// end, or else a new one.
fn Search.unused(self, part: Part) -> List<Piece> {
  on_desk = @job.pieces.filter(piece => piece.part == part)
  fetched = @in_use.count(piece => piece.part == part and not on_desk.has(piece))
  serial = @setup.present_pieces.count(piece => piece.part == part) + fetched
  stand_in = Piece { part, serial }
  if not @pass.tells_twins_apart() { return [stand_in] }
  idle = on_desk.filter(piece => not @in_use.has(piece))
  idle + [stand_in]
}

fn Search.with_piece(self, cost: Cost, piece: Piece) -> Cost {
  with_part(@job, cost, piece.part, @in_use.count(it => it.part == piece.part))
}

// Adds a link to the cost, and returns none if the branch is then too dear to go on with.
fn Search.within_budget(self, cost: Cost, link: Link) -> Cost? {
  total = Cost { ..cost, new_links: cost.new_links + Int(not @pass.is_seated(link)) }
  wired = @desk.screens.size + Int(link.to.device is :screen(_, _))
  least = Cost {
    ..total,
    new_links: total.new_links + @setup.needs_a_plug[wired..].count(it => it),
  }

  has_graphics = link.to.device.is_usb_graphics() or @in_use.any(it => it.part.kind == :graphics)
  is_affordable = if has_graphics {
    @can_afford(least, Cost {})
  } else {
    @setup.graphics_outlays.any(outlay => @can_afford(least, outlay))
  }

  if is_affordable { total } else { none }
}

fn Search.can_afford(self, cost: Cost, outlay: Cost) -> Bool {
  (spent, from_stock) = (cost.spent + outlay.spent, cost.from_stock + outlay.from_stock)
  if @setup.scope == :existing_parts and spent > 0 { return false }
  @pass.can_afford(Cost { ..cost, spent, from_stock })
}

fn Search.can_add(self, link: Link) -> Bool {
  from = link.from.port()
  if not from.fits(link.to.port()) or from.shape == :vga or not @has_room(link) { return false }
  if not @can_branch_enough(@chain + [link]) { return false }

  // USB graphics only ever fits the laptop's own sockets, so the first link settles who draws.
  first = @chain.first() else link
  first.to.device.is_usb_graphics()
    or @desk.screens.count(screen => screen.uses_laptop_chip()) < @desk.laptop.pictures
}

// Whether the next screen's picture can pass, beside those that already do.
fn Search.has_room(self, link: Link) -> Bool {
  need = need_on(@desk, link, :planned) + planned_size(@desk.laptop, @next_monitor()).rate
  need <= link.rate() and @desk.screens_on(link) < link.pictures()
}

// Whether the piece between these links is only worth trying if another screen branches off there.
// If none does, some other wiring that's tried costs no more.
fn Search.needs_a_branch(self, into: Link, out: Link) -> Bool {
  if into.to.device is :piece(dock) and @setup.staying.has(dock) { return false }
  kept = Int(@pass.is_seated(into)) + Int(@pass.is_seated(out))

  // It could be left out, since its neighbors fit each other, as they do around a splitter.
  is_detour = into.from.port().fits(out.to.port()) and not into.to.device.is_usb_graphics()
  if is_detour and kept < 2 { return true }

  // A stand-in would do as well.
  kept == 0 and into.to.device is :piece(piece) and @job.pieces.has(piece)
}

// Each branch that the next screen's chain needs takes a socket, a screen that's still to be wired,
// and room for that screen's picture all the way from the laptop.
fn Search.can_branch_enough(self, chain: [Link]) -> Bool {
  var branches = 0
  for at in reverse 1..chain.size {
    into = chain[at - 1]
    sharers = @desk.screens_on(into)
    if sharers == 0 and @needs_a_branch(into, chain[at]) {
      if not into.to.device.has_branches() { return false }
      branches += 1
    }

    if branches > @later_screens() or sharers + 1 + branches > into.pictures() { return false }
  }

  true
}

// The links into those pieces of the wired screens that need a branch, and have none yet.
fn Search.waiting_for_a_branch(self) -> List<Link> {
  var waiting = List<Link>()
  for screen in @desk.screens {
    for at in 1..screen.chain.size {
      into = screen.chain[at - 1]
      if @desk.screens_on(into) == 1 and @needs_a_branch(into, screen.chain[at]) {
        waiting.push(into)
      }
    }
  }

  waiting
}
