// What each of the search's two passes looks for. Both try wirings in the same way, which is in
// search.stet, and that asks its pass these questions.
import ./desk { Link }
import ./plan { Cost }

pub trait Pass {
  // Whether it matters which of several pieces of one model goes where.
  tells_twins_apart(self) -> Bool

  // Whether this link counts as plugged in already.
  is_seated(self, link: Link) -> Bool

  // Whether it's worth going on with a wiring that will cost at least this much.
  can_afford(self, least: Cost) -> Bool

  // Records what a finished wiring costs and returns true, if that's the best so far.
  accept(edit self, cost: Cost) -> Bool
}

// The first pass finds the least that the parts can cost. That doesn't depend on where the plugs
// are today, or on which twin goes where, so it has far fewer wirings to try. It counts every plug
// as new, so `cheapest` has as many as the second pass can need.
pub type PartPricing { pub readonly cheapest: Cost? = none }

pub fn PartPricing.new() -> PartPricing { PartPricing {} }

pub PartPricing is Pass {
  fn tells_twins_apart(self) -> Bool { false }
  fn is_seated(self, link: Link) -> Bool { false }

  fn can_afford(self, least: Cost) -> Bool {
    best = @cheapest else return true
    (least.spent, least.from_stock) < (best.spent, best.from_stock)
  }

  // Only a wiring with cheaper parts gets as far as being finished.
  fn accept(edit self, cost: Cost) -> Bool {
    @cheapest = cost
    true
  }
}

// The second pass finds the fewest new plugs, among wirings whose parts cost no more than the first
// pass's. It goes in rounds, each of which allows one more plug than the last.
pub type PlugCounting {
  priced: Cost,
  present_links: List<Link>,
  allowed_plugs: Int = 0,
  fewest_plugs: Int? = none,
}

pub fn PlugCounting.new(priced: Cost, present_links: [Link]) -> PlugCounting {
  PlugCounting { priced, present_links }
}

pub fn PlugCounting.allow_another_plug(edit self) { @allowed_plugs += 1 }

// The earlier rounds have tried every wiring with fewer plugs than are allowed now, so one that
// takes no more than that can't be beaten. A round may find one that takes more, since a splitter
// or hub with one screen only comes out once the wiring is finished, and that takes another plug.
pub fn PlugCounting.is_over(self) -> Bool {
  @allowed_plugs > @priced.new_links or (@fewest_plugs is some(fewest) and fewest <= @allowed_plugs)
}

pub PlugCounting is Pass {
  fn tells_twins_apart(self) -> Bool { true }
  fn is_seated(self, link: Link) -> Bool { link.is_seated_in(@present_links) }

  fn can_afford(self, least: Cost) -> Bool {
    not @is_over()
      and least.spent <= @priced.spent
      and least.from_stock <= @priced.from_stock
      and least.new_links <= @allowed_plugs
  }

  fn accept(edit self, cost: Cost) -> Bool {
    if @fewest_plugs is some(fewest) and fewest <= cost.new_links { return false }
    @fewest_plugs = cost.new_links
    true
  }
}
