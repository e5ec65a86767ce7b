// A slow diagnosis to compare with the real one. It writes each picture that's sent in a ledger,
// port by port, and uses none of the real one's helpers.
import ../rules/catalog { Laptop }
import ../rules/desk { Desk, Device, Jack, Link, Screen }
import ../rules/diagnosis { Bottleneck, Finding, Limit, Showing }
import ../rules/marks { Mark }
import ../rules/ports { Resolution }

// `screen` is the one that the picture is drawn for, even where only a copy of it passes.
data Entry { jack: Jack, screen: Int, size: Resolution, is_copy: Bool = false }

pub fn diagnose_by_ledger(desk: Desk, marks: [Mark] = []) -> List<Finding> {
  var ledger = List<Entry>(), findings = List<Finding>(), chip_pictures = desk.laptop.pictures
  for number, screen in desk.screens {
    route = video_route(screen)
    needs_chip = not route.any(jack => is_graphics(jack.device))
    busy: Laptop? = if needs_chip and chip_pictures == 0 { desk.laptop } else { none }
    finding = judge(number, screen, ledger, busy, marks)
    if finding.showing is :own(size) {
      ledger += route.map(jack => Entry { jack, screen: number, size })
      if needs_chip { chip_pictures -= 1 }
    }

    if finding.showing is :copy_of(other) and findings[other].showing is :own(size) {
      added = route.filter(jack => not ledger.any(it => it.jack == jack and it.screen == other))
      ledger += added.map(jack => Entry { jack, screen: other, size, is_copy: true })
    }

    findings.push(finding)
  }

  for link in desk.screens.flat_map(screen => screen.chain) {
    add_if_untold(desk, link, edit findings)
  }

  findings
}

// Gives a red link its sentence, if it has none.
fn add_if_untold(desk: Desk, link: Link, edit findings: List<Finding>) {
  var wanted = List<Resolution>(), need = 0, last_faulty = -1
  for number, screen in desk.screens {
    if not screen.chain.has(link) { continue }
    wanted.push(screen.monitor.native)
    need += screen.monitor.native.rate
    if not findings[number].limits.is_empty() { last_faulty = number }
  }

  // A port that has no video is always told of.
  (to, from) = (link.to, if is_graphics(link.to.device) { link.to } else { link.from })
  if to.port().rate == 0 or from.port().rate == 0 { return }

  is_crowded = wanted.size > to.port().pictures or wanted.size > from.port().pictures
  (at_to, at_from) = if is_crowded {
    (to.port().pictures, from.port().pictures)
  } else {
    (Int(to.port().rate), Int(from.port().rate))
  }

  if not is_crowded and need <= at_to and need <= at_from { return }
  for limit in findings.flat_map(finding => finding.limits) {
    named = match limit {
      :too_few_pictures(jack, _) if is_crowded => jack
      :too_slow(jack, _, _) | :overloaded(jack, _) if not is_crowded => jack
      else => continue
    }

    if (at_to <= at_from and stands_for(named, to))
        or (at_from <= at_to and stands_for(named, from)) {
      return
    }
  }

  weaker = if at_from < at_to { from } else { to }
  limit: Limit = if is_crowded {
    :too_few_pictures(weaker, none)
  } else {
    :overloaded(weaker, wanted)
  }

  findings[last_faulty].limits.push(limit)
}

fn stands_for(named: Jack, end: Jack) -> Bool {
  is_lead = end.device is :piece(piece) and piece.part.ports().size == 2
  named.device == end.device and (is_lead or named.index == end.index)
}

fn is_graphics(device: Device) -> Bool {
  device is :piece(piece) and piece.part is :spark | :beacon
}

fn video_route(screen: Screen) -> List<Jack> {
  var route = List<Jack>()
  for link in screen.chain {
    if not is_graphics(link.to.device) { route.push(link.from) }
    route.push(link.to)
  }

  route
}

// The faults so far, from the gravest down. The first one settles what the screen shows.
type Faults { showing: Showing? = none, limits: List<Limit> = [], blamed: List<Device> = [] }

fn Faults.add(edit self, device: Device, limit: Limit, showing: Showing) {
  if @showing is none { @showing = showing }
  if device is :piece(_) and @blamed.has(device) { return }
  if limit is not :loose(_) | :broken(_) { @blamed.push(device) }
  @limits.push(limit)
}

// Tries each amount of room that's too little for the copy, from the least up.
fn stop_for(copied: Entry, route: [Jack], ledger: [Entry]) -> Bottleneck? {
  for room in 0..copied.size.rate {
    for jack in route {
      entries = ledger.filter(entry => entry.jack == jack)
      taken = entries.sum(entry => Int(entry.size.rate))
      if jack.port().rate - taken == room and entries.all(entry => entry.screen != copied.screen) {
        return Bottleneck { jack, taken, size: copied.size }
      }
    }
  }

  none
}

// `busy` is the laptop, if the screen needs a picture from its chip and there's none left.
fn judge(number: Int, screen: Screen, ledger: [Entry], busy: Laptop?, marks: [Mark]) -> Finding {
  (native, route) = (screen.monitor.native, video_route(screen))
  start = screen.chain.first()?.from
    else return Finding { showing: :nothing, limits: [:no_cable(:screen(number, screen.monitor))] }

  var faults = Faults {}
  for device in Set.of(route.map(jack => jack.device)) {
    for mark in marks {
      if mark is :broken(piece) and device == :piece(piece) {
        faults.add(device, :broken(piece), :nothing)
      }
    }
  }

  if start.device is not :laptop(_) {
    faults.add(start.device, :loose(Jack { ..start, index: Int(start.index == 0) }), :nothing)
  }

  for jack in screen.chain.map(link => link.from) {
    if jack.port().flow == :input { faults.add(jack.device, :backward(jack), :nothing) }
  }

  for jack in route {
    if jack.port().rate == 0 { faults.add(jack.device, :no_video(jack), :nothing) }
  }

  // Each port that has room for another picture, with the bandwidth that it has left.
  var with_room = List<(Jack, Int)>()
  for jack in route.reversed() {
    entries = ledger.filter(entry => entry.jack == jack and not entry.is_copy)
    if entries.size == jack.port().pictures {
      stop = if faults.showing is none { stop_for(entries[0], route, ledger) } else { none }
      showing: Showing = if stop is none { :copy_of(entries[0].screen) } else { :nothing }
      faults.add(jack.device, :too_few_pictures(jack, stop), showing)
    } else if jack.port().rate > 0 {
      with_room.insert(0, (jack, jack.port().rate - entries.sum(entry => Int(entry.size.rate))))
    }
  }

  if busy is some(laptop) { faults.add(:laptop(laptop), :chip_is_busy(laptop), :nothing) }

  var fitting = Showing.nothing
  for rate in 0..native.rate {
    if Resolution.all.first_where(size => size.rate == rate) is some(size) { fitting = :own(size) }
    for (jack, left) in with_room {
      if left == rate {
        faults.add(jack.device, :too_slow(jack, jack.port().rate - left, native), fitting)
      }
    }
  }

  // Only the last VGA cable is named, by the end that faces the screen.
  if screen.chain.map(link => link.from).filter(it => it.port().shape == :vga).last()
      is some(plug) {
    faults.add(plug.device, :analog(plug), :own(native))
  }

  Finding { showing: faults.showing else :own(native), limits: faults.limits }
}
