// Works out what each screen shows, and what holds it back. Screens are served in order, so an
// earlier one keeps its picture and its bandwidth when there isn't enough for a later one.
import ./catalog { Laptop }
import ./desk { Desk, Device, Jack, Link, Piece, Screen }
import ./marks { Mark }
import ./ports { Resolution }
import ./sizes { Lack, lack_on }

pub table Symptom | label: Str {
  blank           | "Blank"
  blurry          | "Blurry"
  copying         | "Copying"
}

// `own` is a picture that's drawn for this screen, and `copy_of` has another screen's number.
pub type Showing = nothing | own(Resolution) | copy_of(Int)

// The port that has the least room for a copy of this size, when that's too little.
pub data Bottleneck { jack: Jack, taken: Int, size: Resolution }

// Each case names the port at fault, and `taken` is what earlier screens already use of a port. The
// one that forces a copy has a `bottleneck` if the copy doesn't get through. `overloaded` has the
// native size of each screen on the port, whatever that screen shows.
pub type Limit =
  | broken(Piece)
  | no_cable(Device)
  | loose(Jack)
  | backward(Jack)
  | no_video(Jack)
  | too_few_pictures(jack: Jack, bottleneck: Bottleneck?)
  | chip_is_busy(Laptop)
  | too_slow(jack: Jack, taken: Int, wanted: Resolution)
  | overloaded(jack: Jack, wanted: List<Resolution>)
  | analog(Jack)

pub fn Limit.device(self) -> Device {
  match self {
    :broken(piece) => :piece(piece)
    :no_cable(screen) => screen
    :chip_is_busy(laptop) => :laptop(laptop)
    :loose(jack) | :backward(jack) | :no_video(jack) | :analog(jack) => jack.device
    :too_few_pictures(jack, _) | :too_slow(jack, _, _) | :overloaded(jack, _) => jack.device
  }
}

// The first limit explains what the screen shows. The others would be met once that was mended.
pub data Finding { showing: Showing, limits: List<Limit> }

pub fn Finding.symptom(self) -> Symptom? {
  match @showing {
    :nothing => :blank
    :copy_of(_) => :copying
    :own(_) => if @limits.is_empty() { none } else { :blurry }
  }
}

// The number of the screen whose picture this one shows, given its own.
pub fn Finding.picture(self, number: Int) -> Int? {
  match @showing {
    :nothing => none
    :copy_of(other) => other
    :own(_) => number
  }
}

// A picture that the laptop is already sending to an earlier screen.
data Stream { number: Int, screen: Screen, resolution: Resolution }

// Returns a finding for each screen. Of the marks, only what's broken matters.
pub fn diagnose(desk: Desk, marks: [Mark] = []) -> List<Finding> {
  claim result.size == desk.screens.size
  claim every number, finding in result { gets_through(desk, result[..number], finding.showing) }
  claim every link in desk.links() { is_explained(desk, link, result) }
  claim every number, finding in result {
    blames_what_is_broken(desk.screens[number], marks, finding)
  }

  var findings = serve_in_order(desk, marks)
  spec served = findings
  links = desk.links()
  for at, link in links {
    invariant findings.map(it => it.showing) == served.map(it => it.showing)
    invariant every earlier in links[..at] { is_explained(desk, earlier, findings) }

    explain_if_red(desk, link, edit findings)
  }

  findings
}

// A screen behind a broken piece is blank, and its limit is the first of those from the laptop.
spec fn blames_what_is_broken(screen: Screen, marks: [Mark], finding: Finding) -> Bool {
  every at, link in screen.chain {
    (finding.showing == :nothing or not is_broken(link.from.device, marks))
      and leads_if_first_broken(screen.chain, at, marks, finding.limits)
  }
}

spec fn leads_if_first_broken(chain: [Link], at: Int, marks: [Mark], limits: [Limit]) -> Bool {
  is_first = every earlier in chain[..at] { not is_broken(earlier.from.device, marks) }
  if is_first and chain[at].from.device is :piece(piece) and marks.has(:broken(piece)) {
    limits.first() == Limit.broken(piece)
  }
}

spec fn is_broken(device: Device, marks: [Mark]) -> Bool {
  device is :piece(piece) and marks.has(:broken(piece))
}

// Whether each link on the way to the next screen has room for the picture that it's said to show,
// beside the earlier screens' own.
spec fn gets_through(desk: Desk, earlier: [Finding], showing: Showing) -> Bool {
  chain = desk.screens[earlier.size].chain
  match showing {
    :nothing => true
    :own(size) => every link in chain { load_on(link, desk, earlier) + size.rate <= link.rate() }
    :copy_of(other) => 0 <= other < earlier.size
      and earlier[other].showing is :own(size)
      and every link in chain {
        desk.screens[other].chain.has(link)
          or load_on(link, desk, earlier) + size.rate <= link.rate()
      }
  }
}

spec fn load_on(link: Link, desk: Desk, earlier: [Finding]) -> Int {
  range_list(0, earlier.size).sum(number => {
    is_on_link = desk.screens[number].chain.has(link)
    if is_on_link and earlier[number].showing is :own(size) { size.rate } else { 0 }
  })
}

// If the link is red, some limit tells of what it lacks, at an end that has no more than it does.
spec fn is_explained(desk: Desk, link: Link, findings: [Finding]) -> Bool {
  lack = lack_on(desk, link, :native) else return true
  any finding in findings {
    any limit in finding.limits {
      any end in [link.from, link.to] {
        is_weaker = if lack == :pictures {
          end.port().pictures == link.pictures()
        } else {
          end.port().rate == link.rate()
        }

        is_weaker and limit.tells_of(end, lack)
      }
    }
  }
}

fn serve_in_order(desk: Desk, marks: [Mark]) -> List<Finding> {
  claim result.size == desk.screens.size
  claim every number, finding in result { gets_through(desk, result[..number], finding.showing) }
  claim every number, finding in result {
    blames_what_is_broken(desk.screens[number], marks, finding)
  }

  var streams = List<Stream>(), findings = List<Finding>()
  for number, screen in desk.screens {
    invariant findings.size == number
    invariant every at, it in findings { gets_through(desk, findings[..at], it.showing) }
    invariant every link: Link { taken_on(link, streams) == load_on(link, desk, findings) }
    invariant every stream in streams {
      0 <= stream.number < number
        and stream.screen == desk.screens[stream.number]
        and findings[stream.number].showing == :own(stream.resolution)
    }

    finding = examine(desk, marks, number, streams)
    if finding.showing is :own(resolution) { streams.push(Stream { number, screen, resolution }) }
    findings.push(finding)
  }

  findings
}

spec fn taken_on(link: Link, streams: [Stream]) -> Int {
  streams.filter(stream => stream.screen.chain.has(link)).sum(stream => Int(stream.resolution.rate))
}

fn examine(desk: Desk, marks: [Mark], number: Int, streams: [Stream]) -> Finding {
  claim blames_what_is_broken(desk.screens[number], marks, result)

  spec chain = desk.screens[number].chain
  claim if result.showing is :own(size) {
    every link in chain { taken_on(link, streams) + size.rate <= link.rate() }
  }

  claim if result.showing is :copy_of(other) {
    any copied in streams {
      copied.number == other and every link in chain {
        copied.screen.chain.has(link)
          or taken_on(link, streams) + copied.resolution.rate <= link.rate()
      }
    }
  }

  screen = desk.screens[number]
  if screen.chain.is_empty() {
    return Finding { showing: :nothing, limits: [:no_cable(:screen(number, screen.monitor))] }
  }

  native = screen.monitor.native
  ends = video_ends(screen.chain, streams)
  broken = broken_in(screen.chain, marks)
  breaks = breaks_in(screen.chain)
    + ends.filter(end => end.rate() == 0).map(end => Limit.no_video(end.jack))
  full = ends.reversed().filter(end => end.is_full())
  chip = chip_limits(desk, screen, streams)
  slow = ends
    .filter(end => end.rate() > 0 and not end.is_full() and end.spare() < native.rate)
    .sorted_by(end => end.spare())

  is_cut_off = not broken.is_empty() or not breaks.is_empty()
  is_copy = not is_cut_off and not full.is_empty()
  bottleneck = if is_copy { bottleneck_for(full[0].streams[0], ends) } else { none }
  prove if is_copy and bottleneck is none {
    copied = full[0].streams[0]
    streams.has(copied) and every link in chain {
      copied.screen.chain.has(link)
        or taken_on(link, streams) + copied.resolution.rate <= link.rate()
    }
  }

  showing: Showing = if is_cut_off or bottleneck is not none {
    :nothing
  } else if is_copy {
    :copy_of(full[0].streams[0].number)
  } else if not chip.is_empty() {
    :nothing
  } else {
    best_picture(slow.first()?.spare() else native.rate)
  }

  limits = breaks
    + List.filled_by(full.size, at => {
      Limit.too_few_pictures(full[at].jack, if at == 0 { bottleneck } else { none })
    })
    + chip
    + slow.map(end => Limit.too_slow(end.jack, end.taken(), native))
    + analog_limits(screen.chain)

  // A broken piece keeps its other fault, since another of its model would have that too.
  Finding { showing, limits: broken + once_for_each_piece(limits) }
}

// A port on the way to a screen, with the earlier pictures that already pass through it.
data End { jack: Jack, streams: List<Stream> }

fn End.rate(self) -> Int { @jack.port().rate }
fn End.taken(self) -> Int { @streams.sum(stream => Int(stream.resolution.rate)) }
fn End.spare(self) -> Int { @rate() - @taken() }
fn End.is_full(self) -> Bool { @streams.size >= @jack.port().pictures }

// Every port that the video passes, in order. That leaves out a socket that feeds USB graphics.
fn video_ends(chain: [Link], streams: [Stream]) -> List<End> {
  claim every end in result {
    every stream in end.streams { streams.has(stream) }
  }

  claim every link in chain {
    any end in result {
      end.rate() == link.rate()
        and end.streams == streams.filter(stream => stream.screen.chain.has(link))
    }
  }

  var ends = List<End>()
  for link in chain {
    passing = streams.filter(stream => stream.screen.chain.has(link))
    if not link.to.device.is_usb_graphics() { ends.push(End { jack: link.from, streams: passing }) }
    ends.push(End { jack: link.to, streams: passing })
  }

  ends
}

// A copy needs no more room where its picture passes already. Earlier copies aren't counted, since
// on a desk of three screens, a link that has one can only be asked for the same picture again.
fn bottleneck_for(copied: Stream, ends: [End]) -> Bottleneck? {
  claim (result is none) == every end in ends {
    end.streams.has(copied) or end.spare() >= copied.resolution.rate
  }

  end = try ends.filter(end => not end.streams.has(copied)).min_by(end => end.spare())
  if end.spare() >= copied.resolution.rate { return none }
  Bottleneck { jack: end.jack, taken: end.taken(), size: copied.resolution }
}

// The one that's nearest the laptop comes first.
fn broken_in(chain: [Link], marks: [Mark]) -> List<Limit> {
  claim every at in 0..chain.size { leads_if_first_broken(chain, at, marks, result) }
  claim result.is_empty() == every link in chain { not is_broken(link.from.device, marks) }

  var limits = List<Limit>()
  for done, link in chain {
    invariant limits.is_empty()
      == every it in chain[..done] { not is_broken(it.from.device, marks) }

    if link.from.device is :piece(piece) and marks.has(:broken(piece)) {
      limits.push(:broken(piece))
    }
  }

  limits
}

// A loose plug, and any one-way piece that's the wrong way round.
fn breaks_in(chain: [Link]) -> List<Limit> {
  var limits = List<Limit>()
  if chain[0].from.device is :piece(_) { limits.push(:loose(chain[0].from.upstream_end())) }
  for link in chain {
    if link.from.port().flow == :input { limits.push(:backward(link.from)) }
  }

  limits
}

fn chip_limits(desk: Desk, screen: Screen, streams: [Stream]) -> List<Limit> {
  drawn = streams.count(stream => stream.screen.uses_laptop_chip())
  is_busy = screen.uses_laptop_chip() and drawn >= desk.laptop.pictures
  if is_busy { [:chip_is_busy(desk.laptop)] } else { [] }
}

// The blame goes to the last piece that's analog, which is the cable at the screen.
fn analog_limits(chain: [Link]) -> List<Limit> {
  link = chain.last_where(link => link.from.port().shape == :vga) else return []
  [:analog(link.from)]
}

fn best_picture(rate: Int) -> Showing {
  :own(Resolution.all.last_where(resolution => resolution.rate <= rate) else return :nothing)
}

// One reason is enough to replace a piece, though being loose isn't one. The laptop stays, so each
// of its limits is worth knowing. A piece gets more later, if a red link needs them.
fn once_for_each_piece(limits: [Limit]) -> List<Limit> {
  var kept = List<Limit>()
  for limit in limits {
    device = limit.device()
    has_reason = kept.any(it => it.device() == device and it is not :loose(_))
    if device is not :piece(_) or not has_reason { kept.push(limit) }
  }

  kept
}

// A link may be red though it holds no screen back yet, or though its piece has another fault. If
// no limit tells of it, one is added after those of the last screen on it that isn't sharp.
fn explain_if_red(desk: Desk, link: Link, edit findings: List<Finding>) {
  claim is_explained(desk, link, findings)
  claim findings.size == (old findings).size
  claim every number, before in old findings {
    findings[number].showing == before.showing
      and (before.limits.is_empty() or findings[number].limits.first() == before.limits.first())
      and every limit in before.limits { findings[number].limits.has(limit) }
  }

  lack = lack_on(desk, link, :native) else return
  weaker = weaker_ends(link, lack)
  if findings.any(it => it.limits.any(limit => weaker.any(end => limit.tells_of(end, lack)))) {
    return
  }

  sharers = List
    .filled_by(desk.screens.size, number => number)
    .filter(number => desk.screens[number].chain.has(link))
  last = sharers.last_where(number => findings[number].symptom() is not none)
    else panic("a red link's screens can't all be sharp")
  findings[last].limits.push(match lack {
    :video => :no_video(weaker[0])
    :pictures => :too_few_pictures(weaker[0], none)
    :bandwidth => :overloaded(weaker[0], sharers.map(number => desk.screens[number].monitor.native))
  })
}

// If they're equal, the screen's side comes first, since a cable's sentence serves its next link
// too.
fn weaker_ends(link: Link, lack: Lack) -> List<Jack> {
  ends: List<Jack> = if link.to.device.is_usb_graphics() { [link.to] } else { [link.to, link.from] }
  ends.filter(end => {
    if lack == :pictures {
      end.port().pictures == link.pictures()
    } else {
      end.port().rate == link.rate()
    }
  })
}

// A cable or an adapter is named as a whole, so what's said of one of its ends goes for both.
fn Limit.tells_of(self, end: Jack, lack: Lack) -> Bool {
  named = match (self, lack) {
    (:no_video(jack), :video) | (:too_few_pictures(jack, _), :pictures) => jack
    (:too_slow(jack, _, _) | :overloaded(jack, _), :bandwidth) => jack
    else => return false
  }

  named == end
    or (named.device == end.device and end.device is :piece(_) and not end.device.has_branches())
}
