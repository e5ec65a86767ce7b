// The wording of the marks.
import ../rules/marks { Mark }
import ./names { capitalized, port_name }

pub table Kind | title: Str       | hint: Str {
  broken       | "It's broken"    | "It passes nothing, so the fix won't use it."
  stays        | "It has to stay" | "It holds a keyboard, say, so it's kept plugged in."
  taken        | "It's taken"     | "This socket of the laptop holds something else."
}

pub fn kind_of(mark: Mark) -> Kind {
  match mark {
    :broken(_) => :broken
    :stays(_) => :stays
    :taken(_) => :taken
  }
}

// What the mark is on.
pub fn label(mark: Mark) -> Text {
  match mark {
    :broken(piece) | :stays(piece) => piece.name()
    :taken(jack) => capitalized(port_name(jack))
  }
}

pub fn statement(mark: Mark) -> Text {
  match mark {
    :broken(_) => "{label(mark)} is broken"
    :stays(_) => "{label(mark)} has to stay"
    :taken(_) => "{label(mark)} is taken"
  }
}
