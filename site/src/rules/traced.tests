// Generated desks, for the tests of any module.
import random
import ./desk { Desk }
import ./interview { Answer, Interview }

// Answers every question at random. It leans toward the laptop and the docks that are known
// already, so that most chains reach the laptop, and many are shared.
pub fn interview_from(seed: u16) -> Interview {
  var interview = Interview.read("")
  var rng = random.new(Int(seed))
  while interview.question != :finished {
    choices = interview.choices()
    is_tracing = interview.question is :next_device(_)
    known = choices.filter(answer => is_known(interview, answer))
    pool = if is_tracing and not known.is_empty() and rng.below(3) > 0 { known } else { choices }
    interview = Interview.read(interview.address_after(pool[rng.below(pool.size)]))
  }

  interview
}

fn is_known(interview: Interview, answer: Answer) -> Bool {
  match answer {
    :device(:piece(piece)) => interview.desk.pieces().has(piece)
    :device(_) => true
    else => false
  }
}

pub fn desk_from(seed: u16) -> Desk { interview_from(seed).desk }
