// The service desk's spare parts.
import json { Json }
import ./catalog { Part }

// The counts come from storage, so none that can be read may make the page panic.
must only panic explicitly

pub type Cupboard { counts: Map<Part, Size> = Map() }
pub Cupboard is Json

// Why the counts were left as they were. `full` has a part whose count would get too large to keep.
pub type Refusal = missing | full(Part)

pub fn Cupboard.holding(parts: [Part]) -> Cupboard {
  var cupboard = Cupboard {}
  for part in parts { cupboard.set(part, parts.count(it => it == part)) }
  cupboard
}

// What the cupboard holds until someone changes it.
pub fn Cupboard.usual() -> Cupboard {
  Cupboard.holding([
    :thin_hdmi, :thin_hdmi, :hdmi, :hdmi, :hdmi, :dp, :dp, :charging, :charging, :usb_c, :vga, :vga,
    :vga, :vga, :hdmi_dvi, :dp_to_hdmi, :c_to_dp, :c_hdmi_adapter, :dp_hdmi_adapter, :splitter,
  ])
}

pub fn Cupboard.count(self, part: Part) -> Size { @counts.get(part) else 0 }

pub fn Cupboard.set(edit self, part: Part, count: Size) {
  claim @count(part) == count
  claim every other: Part { other == part or @count(other) == (old self).count(other) }

  @counts[part] = count
}

pub fn Cupboard.put_in(edit self, part: Part) {
  claim fails == ((old self).count(part) == Size.largest())
  claim if fails { identical(self, old self) } else { @count(part) == (old self).count(part) + 1 }
  claim every other: Part { other == part or @count(other) == (old self).count(other) }

  @set(part, Size.of(@count(part) + 1) else fail Refusal.full(part))
}

// Returns false if there's none.
pub fn Cupboard.take_out(edit self, part: Part) -> Bool {
  count = @count(part)
  if count == 0 { return false }
  @set(part, count - 1)
  true
}

// Does all of it, or else fails and does none.
pub fn Cupboard.exchange(edit self, taken: [Part], returned: [Part]) {
  claim succeeds == every part: Part {
    left = (old self).count(part) - taken.count(it => it == part)
    left >= 0 and left + returned.count(it => it == part) <= Size.largest()
  }

  claim if fails { identical(self, old self) }
  claim if succeeds {
    every part: Part {
      @count(part)
        == (old self).count(part) - taken.count(it => it == part) + returned.count(it => it == part)
    }
  }

  var after = copy self
  for at, part in taken {
    invariant every other: Part {
      after.count(other) == @count(other) - taken[..at].count(it => it == other)
    }

    if not after.take_out(part) { fail Refusal.missing }
  }

  for at, part in returned {
    invariant every other: Part {
      after.count(other)
        == @count(other) - taken.count(it => it == other) + returned[..at].count(it => it == other)
    }

    after.put_in(part)
  }

  self = after
}

// The cupboard just before and just after someone corrected its counts.
pub data Recount { before: Cupboard, after: Cupboard }

// Returns the parts whose counts couldn't be put back.
pub fn Cupboard.undo(edit self, recount: Recount) -> List<Part> {
  // Undo loses no later work: a count that has changed since is left as it is.
  claim every part: Part {
    now = (old self).count(part)
    @count(part) == if now == recount.after.count(part) { recount.before.count(part) } else { now }
  }

  (before, after, newest) = (recount.before, recount.after, copy self)
  for at, part in Part.all {
    invariant every other: Part {
      is_put_back = Part.all[..at].has(other) and newest.count(other) == after.count(other)
      @count(other) == if is_put_back { before.count(other) } else { newest.count(other) }
    }

    if newest.count(part) == after.count(part) { @set(part, before.count(part)) }
  }

  Part.all.filter(
    part => before.count(part) != after.count(part) and before.count(part) != @count(part)
  )
}

pub fn Cupboard.total(self) -> Int { Part.all.sum(part => Int(@count(part))) }
