// The rules that everything the page proposes has to keep. The spec functions say them, and
// `Arrangement.of` is the only way to get a value that's known to keep them. The two sides share
// only `Jack.port`, `Desk.links` and `planned_size`, which have their own claims, so that one slip
// can't change both.
import ./desk { Desk, Jack, Link, Piece, draws_its_own_pictures, is_drawn_by_laptop, max_pieces }
import ./sizes { need_on, planned_size }

// A desk on which every screen shows a picture of its own, which is sharp unless it never could be.
pub type Arrangement { pub readonly desk: Desk }
  claim every_screen_is_reached(@desk)
  claim every_parked_dock_is_reached(@desk)
  claim chains_are_short(@desk)
  claim plugs_match(@desk)
  claim ports_are_used_once(@desk)
  claim signals_run_forward(@desk)
  claim no_link_is_overloaded(@desk)
  claim pictures_are_separate(@desk)
  claim nothing_is_analog(@desk)

pub fn Arrangement.of(desk: Desk) -> Arrangement? {
  claim (result is not none) == works(desk)
  claim if result is some(arrangement) { arrangement.desk == desk }

  is_working = is_connected(desk)
    and is_well_parked(desk)
    and is_well_plugged(desk)
    and has_bandwidth(desk)
    and has_pictures(desk)
  if is_working { Arrangement { desk } } else { none }
}

fn is_connected(desk: Desk) -> Bool {
  claim result == (every_screen_is_reached(desk) and chains_are_short(desk))

  for number, screen in desk.screens {
    chain = screen.chain
    if chain.is_empty() or chain[0].from.device != :laptop(desk.laptop) { return false }
    if chain[chain.size - 1].to.device != :screen(number, screen.monitor) { return false }
    if chain.size > max_pieces + 1 { return false }
    for i in 1..chain.size {
      between = chain[i].from.device
      if between is not :piece(_) or between != chain[i - 1].to.device { return false }
    }
  }

  true
}

fn is_well_parked(desk: Desk) -> Bool {
  claim result == every_parked_dock_is_reached(desk)

  for chain in desk.parked {
    if chain.is_empty() or chain[0].from.device != :laptop(desk.laptop) { return false }
    if chain.any(link => link.to.device is not :piece(_)) { return false }
    if desk.screens.any(screen => screen.chain.has(chain[0])) { return false }
    for i in 1..chain.size {
      if chain[i].from.device != chain[i - 1].to.device { return false }
    }
  }

  true
}

fn is_well_plugged(desk: Desk) -> Bool {
  claim result
    == (plugs_match(desk)
      and signals_run_forward(desk)
      and ports_are_used_once(desk)
      and nothing_is_analog(desk))

  links = desk.links()
  links.all(link => {
    (from, to) = (link.from.port(), link.to.port())
    from.fits(to)
      and from.shape != :vga
      and from.flow != :input
      and to.flow != :output
      and not is_contested(links, link)
  })
}

fn is_contested(links: [Link], link: Link) -> Bool {
  links.any(other => other != link and (other.touches(link.from) or other.touches(link.to)))
}

fn has_bandwidth(desk: Desk) -> Bool {
  claim result == no_link_is_overloaded(desk)

  desk.screens.all(screen => screen.chain.all(link => need_on(desk, link, :planned) <= link.rate()))
}

fn has_pictures(desk: Desk) -> Bool {
  claim result == pictures_are_separate(desk)

  desk.screens.count(screen => screen.uses_laptop_chip()) <= desk.laptop.pictures
    and desk.screens.all(
      screen => screen.chain.all(link => desk.screens_on(link) <= link.pictures())
    )
}

pub spec fn works(desk: Desk) -> Bool {
  every_screen_is_reached(desk)
    and every_parked_dock_is_reached(desk)
    and chains_are_short(desk)
    and plugs_match(desk)
    and ports_are_used_once(desk)
    and signals_run_forward(desk)
    and no_link_is_overloaded(desk)
    and pictures_are_separate(desk)
    and nothing_is_analog(desk)
}

// Each chain starts at the laptop, goes from piece to piece without a gap, and ends at its screen.
spec fn every_screen_is_reached(desk: Desk) -> Bool {
  every number, screen in desk.screens {
    chain = screen.chain
    chain.size > 0
      and chain[0].from.device == :laptop(desk.laptop)
      and chain[chain.size - 1].to.device == :screen(number, screen.monitor)
      and every i in 1..chain.size {
        chain[i].from.device is :piece(_) and chain[i].from.device == chain[i - 1].to.device
      }
  }
}

// So does each chain to a dock with no screen, but it ends at a piece, and no screen shares it.
spec fn every_parked_dock_is_reached(desk: Desk) -> Bool {
  every chain in desk.parked {
    chain.size > 0
      and chain[0].from.device == :laptop(desk.laptop)
      and (every link in chain { link.to.device is :piece(_) })
      and (every i in 1..chain.size { chain[i].from.device == chain[i - 1].to.device })
      and every screen in desk.screens { not screen.chain.has(chain[0]) }
  }
}

// There's a piece between each two links of a chain, and README.md allows five. That isn't written
// as `max_pieces`, so that a change to the code's limit can't change the rule too.
spec fn chains_are_short(desk: Desk) -> Bool {
  every screen in desk.screens { screen.chain.size - 1 <= 5 }
}

// Each link joins a plug and a socket of the same shape.
spec fn plugs_match(desk: Desk) -> Bool {
  every link in desk.links() {
    (from, to) = (link.from.port(), link.to.port())
    from.shape == to.shape and (from.fitting == :plug) == (to.fitting == :socket)
  }
}

// No two links have a plug or a socket in common.
spec fn ports_are_used_once(desk: Desk) -> Bool {
  every a in desk.links() {
    every b in desk.links() {
      a == b or (a.from != b.from and a.from != b.to and a.to != b.from and a.to != b.to)
    }
  }
}

// A picture never leaves by an input, or enters by an output.
spec fn signals_run_forward(desk: Desk) -> Bool {
  every link in desk.links() {
    link.from.port().flow is :output | :either and link.to.port().flow is :input | :either
  }
}

// Both ends of a link carry what all of its screens need at their planned sizes. The socket that
// feeds USB graphics is left out, since it sends data and not video.
spec fn no_link_is_overloaded(desk: Desk) -> Bool {
  every screen in desk.screens {
    every link in screen.chain {
      needed = desk.screens.sum(it => if it.chain.has(link) {
        planned_size(desk.laptop, it.monitor).rate
      } else {
        0
      })

      needed <= link.to.port().rate
        and (needed <= link.from.port().rate or draws_its_own_pictures(link.to.device))
    }
  }
}

// The laptop can draw a picture for each screen, and every link can keep its screens' apart.
spec fn pictures_are_separate(desk: Desk) -> Bool {
  desk.screens.count(screen => is_drawn_by_laptop(screen)) <= desk.laptop.pictures
    and every screen in desk.screens {
      every link in screen.chain {
        sharers = desk.screens.count(it => it.chain.has(link))
        sharers <= link.to.port().pictures
          and (sharers <= link.from.port().pictures or draws_its_own_pictures(link.to.device))
      }
    }
}

spec fn nothing_is_analog(desk: Desk) -> Bool {
  every link in desk.links() {
    link.from.port().shape != :vga and link.to.port().shape != :vga
  }
}

// The harm that the rules are there to prevent: someone follows the advice, and one screen still
// copies another, because they share a link that has room for just one picture.
pub proof fn no_screen_is_left_copying(it: Arrangement, a: Int, b: Int, link: Link) {
  require 0 <= a < b < it.desk.screens.size
  require it.desk.screens[a].chain.has(link) and it.desk.screens[b].chain.has(link)
  claim link.to.port().pictures >= 2

  // One of the two screens is counted before position b, and the other from there on.
  screens = it.desk.screens
  proof count_join(screens[..b], screens[b..], screen => screen.chain.has(link))
}

// And another: a screen is still blurry, because something on its way is too slow for it.
pub proof fn no_screen_is_left_starved(it: Arrangement) {
  claim every screen in it.desk.screens {
    every link in screen.chain {
      link.to.port().rate >= planned_size(it.desk.laptop, screen.monitor).rate
    }
  }
}

// Whatever a link leads into is one of the desk's pieces, unless it's a screen.
pub proof fn a_link_leads_to_a_piece(desk: Desk, link: Link, piece: Piece) {
  require works(desk), desk.links().has(link), link.to.device == :piece(piece)
  claim desk.pieces().has(piece)
}

// Going by the catalog, a USB-C dock works only at the start of a chain, or after one USB-C cable.
pub proof fn a_dock_is_fed_by_usb_c(desk: Desk, number: Int, at: Int, dock: Piece) {
  require works(desk), desk.links() returns _, 0 <= number < desk.screens.size

  spec chain = desk.screens[number].chain

  require 0 <= at < chain.size, chain[at].from.device == :piece(dock)
  require dock.part is :pebble | :harbor | :anchor | :beacon

  claim chain[0].from.device == :laptop(desk.laptop) and chain[0].from.port().shape == :usb_c
  claim at >= 1 and chain[at - 1].to.device == :piece(dock)
  claim at == 1
    or (at == 2
      and chain[1].from.device == chain[0].to.device
      and chain[0].to.device is :piece(cable)
      and cable.part is :charging | :usb_c)

  prove at >= 1 and desk.links().has(chain[at - 1])
  usb_c_ports(chain[at - 1].to)
  if at >= 2 {
    usb_c_ports(chain[at - 1].from)
    prove desk.links().has(chain[at - 2])
    usb_c_ports(chain[at - 2].to)
    usb_c_ports(chain[at - 2].from)
  }
}

proof fn usb_c_ports(jack: Jack) {
  claim if jack.device is :piece(piece) {
    port = jack.port()
    is_cable = piece.part is :charging | :usb_c
    (if piece.part is :pebble | :harbor | :anchor | :beacon and port.flow != :output {
      port.shape == :usb_c
    })
      and (if port.shape == :usb_c and port.flow != :input { is_cable })
      and (if is_cable { port.shape == :usb_c and port.fitting == :plug })
  }
}
