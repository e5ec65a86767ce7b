// The wording of the place where a ticket is closed.
import ../rules/booking { Movements }

// The fix that a closing button books. There are two to choose from once the fix has changed.
pub type Offer = only_fix | first_fix | todays_fix

// `is_warned` says whether a ticket with the same answers has been closed before.
pub table button_label(offer: Offer, is_warned: Bool) -> Str {
  :only_fix   | false => "It's fixed, so update the cupboard"
  :only_fix   | true  => "It's another desk, so update the cupboard"
  :first_fix  | false => "Close with the first fix"
  :first_fix  | true  => "It's another desk, so close with the first fix"
  :todays_fix | false => "Close with today's fix"
  :todays_fix | true  => "It's another desk, so close with today's fix"
}

// A line for each part that a fix moves.
pub fn parts_moved(moves: Movements) -> List<Text> {
  lines = moves.bought.map(part => "Buy: {part.title}")
    + moves.taken.map(part => "From the cupboard: {part.title}")
    + moves.returned.map(part => "Into the cupboard: {part.title}")
  if lines.is_empty() { ["No part is taken, bought or put back."] } else { lines }
}
