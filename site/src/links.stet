// The page's addresses. Since every answer and mark is in one, Back undoes the last, and a link
// shares them.
import ./rules/marks { write_marks }
import ./rules/ticket { Ticket }

pub fn link_to(answers: Str) -> Href {
  if answers.is_empty() { "/" } else { "/?answers={answers}" }
}

pub fn link_to_ticket(ticket: Ticket) -> Href {
  if ticket.marks.is_empty() { return link_to(ticket.answers) }
  "/?answers={ticket.answers}&marks={write_marks(ticket.marks)}"
}
