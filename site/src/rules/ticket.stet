// One complaint about one desk, once that has been traced.
import ./desk { Desk }
import ./diagnosis { Symptom }
import ./interview { Interview }
import ./marks { Mark, read_marks }

pub type Ticket {
  // The interview's address, such as "blank.heron.clerk.1.hdmi.laptop.none", which spells out
  // what was reported and the desk.
  pub readonly answers: Text,
  pub readonly reported: Symptom,
  pub readonly desk: Desk,
  pub readonly marks: List<Mark>,
  // Tickets are the same if their answers and marks are, whichever mark was set first. Browsers
  // have saved first fixes under this, so its spelling can't change.
  pub readonly id: Text,
}

pub fn Ticket.new(answers: Str, reported: Symptom, desk: Desk, marks: [Mark] = []) -> Ticket {
  id = "{answers}&{marks.map(mark => mark.word()).sorted().join(".")}"
  Ticket { answers, reported, desk, marks, id }
}

// There's no ticket until every question has been answered.
pub fn Ticket.of(interview: Interview, mark_words: Str) -> Ticket? {
  if interview.question != :finished { return none }
  marks = read_marks(mark_words, interview.desk)
  Ticket(interview.address(), interview.symptom, interview.desk, marks: marks)
}

pub fn Ticket.with_marks(self, marks: [Mark]) -> Ticket {
  Ticket(@answers, @reported, @desk, marks: marks)
}
