// What is plugged into what. A Desk can describe any wiring, including one that doesn't work.
import ./catalog { Laptop, Monitor, Part, inlet_index }
import ./ports { Port }

pub const max_screens = 3

// The most cables, adapters and docks that are traced or tried between the laptop and a screen.
pub const max_pieces = 5

// One physical part. Two of the same model are told apart by their serials, which count from 0.
pub data Piece { part: Part, serial: Int = 0 }

pub fn Piece.name(self) -> Text {
  if @serial == 0 { @part.title } else { "{@part.title} #{@serial + 1}" }
}

// A piece's word in an address.
pub fn Piece.word(self) -> Text {
  if @serial == 0 { @part.name } else { "{@part.name}-{@serial + 1}" }
}

pub fn Piece.inlet(self) -> Jack { Jack { device: :piece(self), index: inlet_index } }
pub fn Piece.outlets(self) -> List<Jack> { Device.piece(self).jacks()[inlet_index + 1..] }

// A screen's number is its place on the desk, counting from 0.
pub type Device = laptop(Laptop) | piece(Piece) | screen(number: Int, monitor: Monitor)

const laptop_ports = Laptop.all.map(laptop => laptop.ports())
const part_ports = Part.all.map(part => part.ports())
const monitor_ports = Monitor.all.map(monitor => monitor.ports())

pub fn Device.ports(self) -> [Port] {
  match self {
    :laptop(laptop) => laptop_ports[Int(laptop)]
    :piece(piece) => part_ports[Int(piece.part)]
    :screen(_, monitor) => monitor_ports[Int(monitor)]
  }
}

pub fn Device.jacks(self) -> List<Jack> {
  claim every jack: Jack { result.has(jack) == (jack.device == self) }

  jacks = List.filled_by(@ports().size, index => Jack { device: self, index })
  prove every jack: Jack {
    if jack.device == self { jacks[jack.index] == jack }
  }

  jacks
}

pub fn Device.name(self) -> Text {
  match self {
    :laptop(laptop) => laptop.title
    :piece(piece) => piece.name()
    :screen(number, _) => "Screen {number + 1}"
  }
}

pub fn Device.has_branches(self) -> Bool { @ports().size > 2 }

pub fn Device.is_usb_graphics(self) -> Bool {
  claim result == draws_its_own_pictures(self)

  self is :piece(piece) and piece.part.kind == :graphics
}

pub spec fn draws_its_own_pictures(device: Device) -> Bool {
  match device {
    :piece(piece) => piece.part.kind is :graphics
    :laptop(_) | :screen(_, _) => false
  }
}

// One plug or socket of one device.
pub data Jack { device: Device, index: Int } where 0 <= index < device.ports().size

pub fn Jack.port(self) -> read Port {
  claim match @device {
    :laptop(laptop) => result == laptop_ports[Int(laptop)][@index]
    :piece(piece) => result == part_ports[Int(piece.part)][@index]
    :screen(_, monitor) => result == monitor_ports[Int(monitor)][@index]
  }

  @device.ports()[@index]
}

pub fn Jack.is_inlet(self) -> Bool { @device is :piece(_) and @index == inlet_index }

// The port by which a picture enters this piece, if it leaves by this one.
pub fn Jack.upstream_end(self) -> Jack {
  Jack { device: @device, index: if @is_inlet() { inlet_index + 1 } else { inlet_index } }
}

// Whether this is the end of a cable whose two ends are alike, by which no picture need ever enter,
// since turning the cable round would change nothing.
pub fn Jack.is_twin_end(self) -> Bool {
  @device is :piece(piece) and not @is_inlet() and @port() == piece.inlet().port()
}

// A plug in a socket. `from` is the side that's nearer to the laptop.
pub data Link { from: Jack, to: Jack }

pub fn Link.touches(self, jack: Jack) -> Bool { @from == jack or @to == jack }

pub fn Link.involves(self, piece: Piece) -> Bool {
  @from.device == :piece(piece) or @to.device == :piece(piece)
}

// Whether one of these links has the same plug in the same socket, so that it needn't be touched.
pub fn Link.is_seated_in(self, links: [Link]) -> Bool {
  claim result == any other in links { is_same_seat(self, other) }

  links.any(other => {
    (@from.is_like(other.from) and @to.is_like(other.to))
      or (@from.is_like(other.to) and @to.is_like(other.from))
  })
}

fn Jack.is_like(self, other: Jack) -> Bool {
  @device == other.device and (@index == other.index or @port() == other.port())
}

// It doesn't matter which way the picture passes, or which of a cable's two like ends is used.
pub spec fn is_same_seat(a: Link, b: Link) -> Bool {
  (from, to) = ((a.from.device, a.from.port()), (a.to.device, a.to.port()))
  (other_from, other_to) = ((b.from.device, b.from.port()), (b.to.device, b.to.port()))
  (from == other_from and to == other_to) or (from == other_to and to == other_from)
}

// A link carries what the weaker of its ends does. But USB graphics is fed with plain data, so the
// socket that it's in doesn't limit it.
pub fn Link.rate(self) -> Int {
  rate = @to.port().rate
  if @to.device.is_usb_graphics() { rate } else { min(rate, @from.port().rate) }
}

// How many separate pictures can pass.
pub fn Link.pictures(self) -> Int {
  pictures = @to.port().pictures
  if @to.device.is_usb_graphics() { pictures } else { min(pictures, @from.port().pictures) }
}

// `chain` runs from the laptop to the screen. If something is loose, it begins at that piece
// instead. Screens that share a dock have the same links in their chains, as far as that dock.
pub data Screen { monitor: Monitor, chain: List<Link> = [] }

pub fn Screen.uses_laptop_chip(self) -> Bool {
  claim result == is_drawn_by_laptop(self)

  not @chain.any(link => link.from.device.is_usb_graphics())
}

pub spec fn is_drawn_by_laptop(screen: Screen) -> Bool {
  every link in screen.chain { not draws_its_own_pictures(link.from.device) }
}

// `parked` has a chain from the laptop to each dock that's plugged in with no screen on it. Only a
// fix has those, since tracing begins at the screens.
pub data Desk { laptop: Laptop, screens: List<Screen> = [], parked: List<List<Link>> = [] }

spec fn is_plugged(desk: Desk, link: Link) -> Bool {
  (any screen in desk.screens { screen.chain.has(link) })
    or any chain in desk.parked { chain.has(link) }
}

// Each link once, however many screens share it.
pub fn Desk.links(self) -> List<Link> {
  claim every later in 0..result.size { not result[..later].has(result[later]) }
  claim every link: Link { result.has(link) == is_plugged(self, link) }

  var links = List<Link>()
  for screen in @screens {
    for link in screen.chain {
      if not links.has(link) { links.push(link) }
    }
  }

  spec to_screens = links
  parked = @parked.flat_map(chain => chain)
  for at, link in parked {
    invariant every it: Link {
      links.has(it) == (to_screens.has(it) or parked[..at].has(it))
    }

    if not links.has(link) { links.push(link) }
  }

  links
}

spec fn is_on_desk(desk: Desk, piece: Piece) -> Bool {
  feeds_a_screen = any screen in desk.screens {
    any link in screen.chain { link.from.device == :piece(piece) }
  }

  feeds_a_screen or any chain in desk.parked {
    any link in chain { link.to.device == :piece(piece) }
  }
}

// Each piece once, however many screens share it.
pub fn Desk.pieces(self) -> List<Piece> {
  claim every later in 0..result.size { not result[..later].has(result[later]) }
  claim every piece: Piece { result.has(piece) == is_on_desk(self, piece) }

  var pieces = List<Piece>()
  for screen in @screens {
    for link in screen.chain {
      if link.from.device is :piece(piece) and not pieces.has(piece) { pieces.push(piece) }
    }
  }

  spec with_screens = pieces
  parked = @parked.flat_map(chain => chain)
  for at, link in parked {
    invariant every it: Piece {
      pieces.has(it)
        == (with_screens.has(it) or any seen in parked[..at] { seen.to.device == :piece(it) })
    }

    if link.to.device is :piece(piece) and not pieces.has(piece) { pieces.push(piece) }
  }

  pieces
}

pub proof fn a_piece_has_a_link(desk: Desk, piece: Piece) {
  require desk.pieces().has(piece), desk.links() returns _
  claim any link in desk.links() {
    link.from.device == :piece(piece) or link.to.device == :piece(piece)
  }

  prove every screen in desk.screens {
    every link in screen.chain { desk.links().has(link) }
  }

  prove every chain in desk.parked {
    every link in chain { desk.links().has(link) }
  }
}

// Plugs `twin` in wherever `piece` is.
pub fn Desk.swap_piece(edit self, piece: Piece, twin: Piece) {
  require twin.part == piece.part

  for edit screen in @screens { swap_in(edit screen.chain, piece, twin) }
  for edit chain in @parked { swap_in(edit chain, piece, twin) }
}

fn swap_in(edit chain: List<Link>, piece: Piece, twin: Piece) {
  require twin.part == piece.part

  for edit link in chain {
    if link.from.device == :piece(piece) { link.from.device = :piece(twin) }
    if link.to.device == :piece(piece) { link.to.device = :piece(twin) }
  }
}

pub fn Desk.screens_on(self, link: Link) -> Int { @screens.count(screen => screen.chain.has(link)) }

pub fn Desk.is_in_use(self, jack: Jack) -> Bool {
  claim result == any link in @links() { link.from == jack or link.to == jack }

  @screens.any(screen => screen.chain.any(link => link.touches(jack)))
    or @parked.any(chain => chain.any(link => link.touches(jack)))
}

// The sockets of the laptop, and of the docks that are in use, which nothing is plugged into.
pub fn Desk.free_outputs(self) -> List<Jack> {
  docks = @pieces().map(piece => Device.piece(piece)).filter(device => device.has_branches())
  jacks = Device.laptop(@laptop).jacks() + docks.flat_map(dock => dock.jacks())
  jacks.filter(jack => jack.port().flow == :output and not @is_in_use(jack))
}

// The links that lead up to a piece, which are none if its own plug is loose.
pub fn Desk.chain_to(self, device: Device) -> List<Link> {
  for screen in @screens {
    if screen.chain.find_where(link => link.from.device == device) is some(at) {
      return screen.chain[..at]
    }
  }

  @parked.first_where(chain => chain.last()?.to.device == device) else []
}
