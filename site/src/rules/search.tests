// Compares the search with a slow one that skips nothing, on generated desks.
import random
import ../testing/generators { crowded_desk, desk_from, marked_job, tangled_desk }
import ../testing/ledger { diagnose_by_ledger }
import ../testing/pictures { is_at_its_best }
import ./advice { advise }
import ./arrangement { Arrangement }
import ./catalog { Laptop }
import ./cupboard { Cupboard }
import ./diagnosis { Showing }
import ./marks { read_marks }
import ./ports { Resolution }

fn job_from(seed: u16) -> Job {
  var rng = random.new(Int(seed) + 70_000)
  spares = List.filled_by(rng.below(6), _ => Part.all[rng.below(Part.all.size)])
  Job(desk_from(seed), Cupboard.holding(spares))
}

// Every way to reach the next screen from `open` with plugs that fit and face forward, whether or
// not the picture gets through.
fn every_chain(so_far: [Link], open: Jack, screen: Device, pool: [Piece]) -> List<List<Link>> {
  var chains = List<List<Link>>()
  for device in [screen] + pool.map(piece => Device.piece(piece)) {
    for entry in device.jacks() {
      if not entry.port().fits(open.port()) or entry.port().flow == :output { continue }
      chain = so_far + [Link { from: open, to: entry }]
      if device == screen { chains.push(chain) }
      if device == screen or chain.size > max_pieces { continue }
      rest = pool.filter(piece => Device.piece(piece) != device)
      for exit in device.jacks() {
        if exit != entry { chains += every_chain(chain, exit, screen, rest) }
      }
    }
  }

  chains
}

fn has_splitter_with_one_screen(desk: Desk) -> Bool {
  desk.links().any(link => {
    link.to.device is :piece(piece)
      and [Part.splitter, :dp_hub].has(piece.part)
      and desk.screens_on(link) == 1
  })
}

// The lowest cost of any wiring of the parts that the job owns, and those in the basket, as
// plan.stet judges them. No splitter or hub may be left with one screen.
fn lowest_cost(job: Job, basket: [Part] = []) -> Cost? {
  laptop = job.present.laptop
  pool = Part.all.flat_map(part => {
    traced = job.present.pieces().count(piece => piece.part == part)
    count = traced + job.cupboard.count(part) + basket.count(it => it == part)
    List.filled_by(count, serial => Piece { part, serial })
  })

  var desks: List<Desk> = [Desk { laptop }]
  for number, screen in job.present.screens {
    end = Device.screen(number, screen.monitor)
    chains = Device.laptop(laptop).jacks().flat_map(jack => every_chain([], jack, end, pool))

    // A desk whose first screens don't work can't be mended by adding more.
    desks = desks.flat_map(desk => chains.filter_map(chain => {
      screens = desk.screens + [Screen { monitor: screen.monitor, chain }]
      Arrangement.of(Desk { laptop, screens })?.desk
    }))
  }

  // A dock that has to stay, and has no screen, may go anywhere that it fits.
  for mark in job.marks {
    :stays(dock) = mark else continue
    end = Device.piece(dock)
    rest = pool.filter(piece => piece != dock)
    chains = Device.laptop(laptop).jacks().flat_map(jack => every_chain([], jack, end, rest))
    desks = desks.flat_map(desk => {
      if desk.pieces().has(dock) { return [desk] }
      chains.map(chain => Desk { ..desk, parked: desk.parked + [chain] })
    })
  }

  plans = desks.filter_map(desk => job.plan(desk))
  allowed = plans.filter(plan => not has_splitter_with_one_screen(plan.desk()))
  lowest = allowed.map(plan => plan.cost).min()

  // That rule never costs money, or worth from the cupboard.
  regardless = plans.map(plan => plan.cost).min()
  expect (lowest?.spent, lowest?.from_stock) == (regardless?.spent, regardless?.from_stock)
  lowest
}

test "the search finds the cheapest wiring of the existing parts, if there is one" (seed: u16) {
  set_time_limit(120s)
  job = job_from(seed)
  expect job.cheapest(search(job, :existing_parts))?.cost == lowest_cost(job)
}

test "the search finds the cheapest wiring among docks, hubs and twins, where it skips the most" {
  set_time_limit(480s)
  for seed in 0..400 {
    for present in [tangled_desk(u16(seed), 3), crowded_desk(u16(seed))] {
      // Any more pieces would take the slow search too long.
      if present.pieces().size > 6 { continue }
      job = Job(present, Cupboard.holding([Part.all[seed % Part.all.size]]))
      expect job.cheapest(search(job, :existing_parts))?.cost == lowest_cost(job)
    }
  }
}

test "the search finds the cheapest wiring with marks, and with docks that are left with no screen" {
  set_time_limit(480s)
  var parked = List<List<Link>>()
  for seed in 0..600 {
    spares = [Part.all[seed % Part.all.size], [Part.charging, :usb_c, :hdmi][seed % 3], :c_to_dp]
    for whole in [desk_from(u16(seed)), crowded_desk(u16(seed)), tangled_desk(u16(seed), 3)] {
      // With fewer screens, a dock is more often left with none.
      present = Desk {
        ..whole,
        screens: whole.screens[..min(whole.screens.size, 1 + seed / 2 % 3)],
      }

      // Any more pieces would take the slow search too long.
      if present.pieces().size > 5 { continue }
      job = marked_job(u16(seed), present, Cupboard.holding(spares))
      plan = job.cheapest(search(job, :existing_parts))
      expect plan?.cost == lowest_cost(job)
      if plan is some(it) { parked += it.desk().parked }
    }
  }

  expect parked.count(chain => chain.size == 1) >= 10 and parked.any(chain => chain.size == 2)
}

test "when something is bought, no wiring of the same parts takes fewer new plugs" {
  set_time_limit(120s)
  var compared = 0
  for seed in 0..150 {
    for present in [desk_from(u16(seed)), crowded_desk(u16(seed))] {
      job = Job(present, Cupboard.holding(Part.all[seed % Part.all.size..][..seed % 2]))
      plan = advise(job) else continue
      basket = plan.pieces_from(:shop).map(piece => piece.part)

      // Any more pieces would take the slow search too long.
      if basket.is_empty() or present.pieces().size + basket.size > 6 { continue }
      expect plan.cost == lowest_cost(job, basket: basket)
      compared += 1
    }
  }

  expect compared >= 100
}

test "no one or two parts that cost less than the advised ones would do" (seed: u8) {
  set_time_limit(120s)
  plain = job_from(seed)
  job = each(plain, marked_job(seed, plain.present, plain.cupboard))
  spent = advise(job)?.cost.spent else Int.max_value()
  var baskets: List<List<Part>> = Part.all.map(part => [part])
  for at, first in Part.all { baskets += Part.all[at..].map(second => [first, second]) }

  for basket in baskets {
    if basket.sum(part => Int(part.price)) >= spent { continue }
    var cupboard = copy job.cupboard
    for part in basket { cupboard.put_in(part) }
    expect search(Job(job.present, cupboard, marks: job.marks), :existing_parts).is_empty()
  }
}

test "all that the search finds is sound, and the pieces it calls the desk's are there" (
  seed: u16,
) {
  job = job_from(seed)
  for desk in search(job, :whole_catalog) {
    plan = job.plan(desk) else panic("the search found an arrangement that doesn't work")
    expect plan.items.all(item => (item.source == :desk) == job.pieces.has(item.piece))
    expect is_at_its_best(desk)
  }
}

// The largest digital picture that any chain of the catalog's parts gives this monitor alone, going
// by the slow diagnosis.
fn largest_alone(laptop: Laptop, monitor: Monitor) -> Resolution {
  pool = Part.all.filter(part => part != :vga).map(part => Piece { part })
  var largest = Resolution.hd
  for jack in Device.laptop(laptop).jacks() {
    for chain in every_chain([], jack, :screen(0, monitor), pool) {
      findings = diagnose_by_ledger(Desk { laptop, screens: [Screen { monitor, chain }] })
      if findings[0].showing is :own(size) and size.rate > largest.rate { largest = size }
      if largest == monitor.native { return largest }
    }
  }

  largest
}

test "every screen is fixed at the largest size that it could have alone, if there's room for that" {
  set_time_limit(240s)
  laptop = each(Laptop.all)
  largest = Monitor.all.map(monitor => largest_alone(laptop, monitor))
  var sets = Monitor.all.map(monitor => List.filled(1, Screen { monitor }))
  for count in 1..3 {
    shorter = sets.filter(screens => screens.size == count)
    sets += shorter.flat_map(screens => Monitor.all.map(monitor => screens + [Screen { monitor }]))
  }

  for screens in sets {
    sizes = screens.map(screen => largest[Int(screen.monitor)])
    plan = advise(Job(Desk { laptop, screens }, Cupboard.usual()))
    if plan is some(it) {
      expect diagnose_by_ledger(it.desk()).map(finding => finding.showing)
        == sizes.map(size => Showing.own(size))
    }

    // There's room if there would be for monitors that are sharp at those sizes.
    stand_ins = sizes.map(size => {
      Screen { monitor: Monitor.all.last_where(it => it.native == size) else panic("there's one") }
    })

    expect (plan is none)
      == (advise(Job(Desk { laptop, screens: stand_ins }, Cupboard.usual())) is none)
  }
}

// The page waits for the search. This test sets no time limit, so that it's held to the usual limit
// on steps, which is the same on any machine.
test "however tangled a desk is, the search is soon done" {
  for seed in 0..300 {
    cupboard = if seed % 2 == 0 {
      Cupboard.usual()
    } else {
      Cupboard.holding(Part.all[..] + Part.all)
    }

    present = tangled_desk(u16(seed), 1 + seed % 12)

    // Only the Dodo has too little bandwidth for some sets of monitors.
    expect advise(Job(present, cupboard)) is not none or present.laptop == :dodo
  }
}

test "however tangled a desk with marks is, the search is soon done" {
  var fixed = 0
  for seed in 0..300 {
    cupboard = if seed % 3 == 0 { Cupboard.holding([]) } else { Cupboard.usual() }
    job = marked_job(u16(seed), tangled_desk(u16(seed), 1 + seed % 12), cupboard)
    fixed += Int(advise(job) is not none)
  }

  expect fixed >= 150
}

// These were the slowest of 20,000. What each needs only shows once two of its screens are wired.
test "the desks on which the search skips the most still get their cheapest fix" {
  slowest: List<(Int, Text, Size, Cost)> = [
    (11538, "taken-3.taken-4", 0, Cost { spent: 155, new_links: 6 }),
    (17973, "taken-3", 0, Cost { spent: 155, new_links: 7 }),
    (13699, "taken-3.taken-4", 9, Cost { from_stock: 149, new_links: 5 }),
    (19642, "", 9, Cost { from_stock: 10, new_links: 4 }),
  ]

  for (seed, words, spares, cost) in slowest {
    present = tangled_desk(u16(seed), 1 + seed % 12)
    cupboard = Cupboard.holding(Part.all.flat_map(part => List.filled(spares, part)))
    expect advise(Job(present, cupboard, marks: read_marks(words, present)))?.cost == cost
  }
}
