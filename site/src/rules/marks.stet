// What a technician knows that tracing doesn't show. A ticket's marks are a list, in the order that
// they were set, so that they can be kept in an address.
import ./desk { Desk, Device, Jack, Piece }

// `taken` has one of the laptop's sockets.
pub type Mark = broken(Piece) | stays(Piece) | taken(Jack)

// The marks that can be set on this desk.
pub fn offered(desk: Desk) -> List<Mark> {
  pieces = desk.pieces()
  docks = pieces.filter(piece => piece.part is :pebble | :harbor | :anchor | :beacon)
  sockets = Device.laptop(desk.laptop).jacks().filter(jack => not desk.is_in_use(jack))

  pieces.map(piece => Mark.broken(piece))
    + docks.map(dock => Mark.stays(dock))
    + sockets.map(jack => Mark.taken(jack))
}

// A dock can't be both broken and staying, so setting either mark clears the other.
pub fn with_mark(marks: [Mark], mark: Mark) -> List<Mark> {
  marks.filter(other => other.subject() != mark.subject()) + [mark]
}

pub fn without_mark(marks: [Mark], mark: Mark) -> List<Mark> { marks.filter(it => it != mark) }

type Subject = piece(Piece) | socket(Jack)

fn Mark.subject(self) -> Subject {
  match self {
    :broken(piece) | :stays(piece) => :piece(piece)
    :taken(jack) => :socket(jack)
  }
}

// A mark's word in an address, which no other mark on the same desk has.
pub fn Mark.word(self) -> Text {
  match self {
    :broken(piece) => "broken-{piece.word()}"
    :stays(dock) => "stays-{dock.word()}"
    :taken(jack) => "taken-{jack.index + 1}"
  }
}

pub fn write_marks(marks: [Mark]) -> Text { marks.map(mark => mark.word()).join(".") }

// Ignores any word that isn't a mark on this desk.
pub fn read_marks(words: Str, desk: Desk) -> List<Mark> {
  choices = offered(desk)
  var marks = List<Mark>()
  for word in words.split('.') {
    marks = with_mark(marks, choices.first_where(mark => mark.word() == word) else continue)
  }

  marks
}
