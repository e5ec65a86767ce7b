// What a technician knows that tracing doesn't show. A ticket's marks are a list, in the order that
// they were set, so that they can be kept in an address.
import ./arrangement { a_dock_is_fed_by_usb_c, a_link_leads_to_a_piece, works }
import ./desk { Desk, Device, Jack, Link, Piece, a_piece_has_a_link }

// `taken` has one of the laptop's sockets.
pub type Mark = broken(Piece) | stays(Piece) | taken(Jack)

// The claims name the docks and cables themselves, so that a slip in the catalog's roles can't
// change the rule too.
pub spec fn fits(desk: Desk, mark: Mark) -> Bool {
  match mark {
    :broken(piece) => desk.pieces().has(piece)
    :stays(dock) => desk.pieces().has(dock) and dock.part is :pebble | :harbor | :anchor | :beacon
    :taken(jack) => jack.device == :laptop(desk.laptop)
      and every link in desk.links() { link.from != jack and link.to != jack }
  }
}

// The marks that can be set on this desk.
pub fn offered(desk: Desk) -> List<Mark> {
  claim every mark: Mark { result.has(mark) == fits(desk, mark) }

  pieces = desk.pieces()
  docks = pieces.filter(piece => piece.part.role == :can_stay)
  sockets = Device.laptop(desk.laptop).jacks().filter(jack => not desk.is_in_use(jack))

  pieces.map(piece => Mark.broken(piece))
    + docks.map(dock => Mark.stays(dock))
    + sockets.map(jack => Mark.taken(jack))
}

// A dock can't be both broken and staying, so setting either mark clears the other.
pub fn with_mark(marks: [Mark], mark: Mark) -> List<Mark> {
  claim every other: Mark {
    result.has(other) == (other == mark or (marks.has(other) and not are_rivals(other, mark)))
  }

  marks.filter(other => other.subject() != mark.subject()) + [mark]
}

spec fn are_rivals(a: Mark, b: Mark) -> Bool {
  match (a, b) {
    (:broken(piece), :stays(dock)) | (:stays(dock), :broken(piece)) => piece == dock
    else => false
  }
}

pub fn without_mark(marks: [Mark], mark: Mark) -> List<Mark> { marks.filter(it => it != mark) }

pub fn broken_pieces(marks: [Mark]) -> List<Piece> {
  claim every piece: Piece { result.has(piece) == marks.has(:broken(piece)) }

  marks.filter_map(mark => if mark is :broken(piece) { piece } else { none })
}

type Subject = piece(Piece) | socket(Jack)

fn Mark.subject(self) -> Subject {
  match self {
    :broken(piece) | :stays(piece) => :piece(piece)
    :taken(jack) => :socket(jack)
  }
}

// A mark's word in an address, which no other mark on the same desk has.
pub fn Mark.word(self) -> Text {
  match self {
    :broken(piece) => "broken-{piece.word()}"
    :stays(dock) => "stays-{dock.word()}"
    :taken(jack) => "taken-{jack.index + 1}"
  }
}

pub fn write_marks(marks: [Mark]) -> Text { marks.map(mark => mark.word()).join(".") }

// Ignores any word that isn't a mark on this desk.
pub fn read_marks(words: Str, desk: Desk) -> List<Mark> {
  claim every mark in result { fits(desk, mark) }
  claim every dock: Piece { not (result.has(:broken(dock)) and result.has(:stays(dock))) }

  choices = offered(desk)
  var marks = List<Mark>()
  for word in words.split('.') {
    marks = with_mark(marks, choices.first_where(mark => mark.word() == word) else continue)
  }

  marks
}

// Whether a fix may leave the desk like this.
pub fn are_respected(marks: [Mark], desk: Desk) -> Bool {
  claim result == respects(desk, marks)

  links = desk.links()
  in_usb_c = links.filter(link => {
    link.from.device == :laptop(desk.laptop) and link.from.port().shape == :usb_c
  })

  marks.all(mark => match mark {
    :broken(piece) => not links.any(link => link.involves(piece))
    :stays(dock) => in_usb_c.any(first => leads_to(first.to.device, dock, links))
    :taken(jack) => not links.any(link => link.touches(jack))
  })
}

fn leads_to(device: Device, dock: Piece, links: [Link]) -> Bool {
  if device == :piece(dock) { return true }
  is_cable = device is :piece(piece) and piece.part.role == :dock_lead
  is_cable and links.any(link => link.from.device == device and link.to.device == :piece(dock))
}

pub spec fn respects(desk: Desk, marks: [Mark]) -> Bool {
  every mark in marks {
    match mark {
      :broken(piece) => every link in desk.links() {
        link.from.device != :piece(piece) and link.to.device != :piece(piece)
      }
      :stays(dock) => is_plugged_into_laptop(desk, dock)
      :taken(jack) => every link in desk.links() { link.from != jack and link.to != jack }
    }
  }
}

// One of the laptop's USB-C sockets has the dock's own lead in it, or a USB-C cable to the dock.
spec fn is_plugged_into_laptop(desk: Desk, dock: Piece) -> Bool {
  any first in desk.links() {
    first.from.device == :laptop(desk.laptop)
      and first.from.port().shape == :usb_c
      and (first.to.device == :piece(dock)
        or (first.to.device is :piece(cable)
          and cable.part is :charging | :usb_c
          and any next in desk.links() {
            next.from.device == first.to.device and next.to.device == :piece(dock)
          }))
  }
}

// The harm that the marks are there to prevent: a broken piece is used again, or a dock that has to
// stay is sent away.
pub proof fn the_right_pieces_are_kept(desk: Desk, marks: [Mark]) {
  require works(desk), respects(desk, marks), desk.links() returns _, desk.pieces() returns _
  claim every piece in desk.pieces() { not marks.has(:broken(piece)) }
  claim every dock: Piece {
    if marks.has(:stays(dock)) { desk.pieces().has(dock) }
  }

  prove every piece in desk.pieces() { not marks.has(:broken(piece)) } by {
    a_piece_has_a_link(desk, piece)
  }

  prove every dock: Piece {
    if marks.has(:stays(dock)) { desk.pieces().has(dock) }
  } by {
    if desk.links().first_where(link => link.to.device == :piece(dock)) is some(link) {
      a_link_leads_to_a_piece(desk, link, dock)
    }
  }
}

// So a traced desk that works, with nothing broken, is left alone whatever else is marked.
pub proof fn a_working_desk_respects_its_marks(desk: Desk, marks: [Mark]) {
  require works(desk), desk.parked.is_empty(), desk.links() returns _, desk.pieces() returns _
  require every mark in marks { fits(desk, mark) and mark is not :broken(_) }
  claim respects(desk, marks)

  prove every mark in marks {
    if mark is :stays(dock) { is_plugged_into_laptop(desk, dock) }
  } by {
    if mark is :stays(dock)
        and desk.screens.find_where(it => it.chain.any(link => link.from.device == :piece(dock)))
          is some(number)
        and desk.screens[number].chain.find_where(link => link.from.device == :piece(dock))
          is some(at) {
      a_dock_is_fed_by_usb_c(desk, number, at, dock)
      chain = desk.screens[number].chain
      prove desk.links().has(chain[0]) and desk.links().has(chain[1])
    }
  }
}
