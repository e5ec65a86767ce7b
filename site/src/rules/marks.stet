// What a technician knows that tracing doesn't show. A ticket's marks are a list, in the order that
// they were set, so that they can be kept in an address.
import ./desk { Desk, Device, Jack, Link, Piece }

// `taken` has one of the laptop's sockets.
pub type Mark = broken(Piece) | stays(Piece) | taken(Jack)

// The marks that can be set on this desk.
pub fn offered(desk: Desk) -> List<Mark> {
  pieces = desk.pieces()
  docks = pieces.filter(piece => piece.part is :pebble | :harbor | :anchor | :beacon)
  sockets = Device.laptop(desk.laptop).jacks().filter(jack => not desk.is_in_use(jack))

  pieces.map(piece => Mark.broken(piece))
    + docks.map(dock => Mark.stays(dock))
    + sockets.map(jack => Mark.taken(jack))
}

// A dock can't be both broken and staying, so setting either mark clears the other.
pub fn with_mark(marks: [Mark], mark: Mark) -> List<Mark> {
  marks.filter(other => other.subject() != mark.subject()) + [mark]
}

pub fn without_mark(marks: [Mark], mark: Mark) -> List<Mark> { marks.filter(it => it != mark) }

pub fn broken_pieces(marks: [Mark]) -> List<Piece> {
  marks.filter_map(mark => if mark is :broken(piece) { piece } else { none })
}

type Subject = piece(Piece) | socket(Jack)

fn Mark.subject(self) -> Subject {
  match self {
    :broken(piece) | :stays(piece) => :piece(piece)
    :taken(jack) => :socket(jack)
  }
}

// A mark's word in an address, which no other mark on the same desk has.
pub fn Mark.word(self) -> Text {
  match self {
    :broken(piece) => "broken-{piece.word()}"
    :stays(dock) => "stays-{dock.word()}"
    :taken(jack) => "taken-{jack.index + 1}"
  }
}

pub fn write_marks(marks: [Mark]) -> Text { marks.map(mark => mark.word()).join(".") }

// Ignores any word that isn't a mark on this desk.
pub fn read_marks(words: Str, desk: Desk) -> List<Mark> {
  choices = offered(desk)
  var marks = List<Mark>()
  for word in words.split('.') {
    marks = with_mark(marks, choices.first_where(mark => mark.word() == word) else continue)
  }

  marks
}

// Whether a fix may leave the desk like this.
pub fn are_respected(marks: [Mark], desk: Desk) -> Bool {
  claim result == respects(desk, marks)

  links = desk.links()
  in_usb_c = links.filter(link => {
    link.from.device == :laptop(desk.laptop) and link.from.port().shape == :usb_c
  })

  marks.all(mark => match mark {
    :broken(piece) => not links.any(link => link.involves(piece))
    :stays(dock) => in_usb_c.any(first => leads_to(first.to.device, dock, links))
    :taken(jack) => not links.any(link => link.touches(jack))
  })
}

fn leads_to(device: Device, dock: Piece, links: [Link]) -> Bool {
  if device == :piece(dock) { return true }
  is_cable = device is :piece(piece) and piece.part is :charging | :usb_c
  is_cable and links.any(link => link.from.device == device and link.to.device == :piece(dock))
}

pub spec fn respects(desk: Desk, marks: [Mark]) -> Bool {
  every mark in marks {
    match mark {
      :broken(piece) => every link in desk.links() {
        link.from.device != :piece(piece) and link.to.device != :piece(piece)
      }
      :stays(dock) => is_plugged_into_laptop(desk, dock)
      :taken(jack) => every link in desk.links() { link.from != jack and link.to != jack }
    }
  }
}

// One of the laptop's USB-C sockets has the dock's own lead in it, or a USB-C cable to the dock.
spec fn is_plugged_into_laptop(desk: Desk, dock: Piece) -> Bool {
  any first in desk.links() {
    first.from.device == :laptop(desk.laptop)
      and first.from.port().shape == :usb_c
      and (first.to.device == :piece(dock)
        or (first.to.device is :piece(cable)
          and cable.part is :charging | :usb_c
          and any next in desk.links() {
            next.from.device == first.to.device and next.to.device == :piece(dock)
          }))
  }
}
