// The wording of the interview.
import ../rules/diagnosis { Symptom }
import ../rules/interview { Answer, Question }
import ./names { capitalized, port_name, the }

pub fn prompt(question: Question) -> Text {
  match question {
    :symptom => "What does the bad screen look like?"
    :laptop => "Which laptop is it?"
    :monitor(0) => "Which monitor is screen 1?"
    :monitor(number) => "Which monitor is screen {number + 1}, if there is one?"
    :screen_socket(screen) => "Which socket of {the(screen)} is in use?"
    :next_device(open) if open.port().fitting == :socket =>
      "What is plugged into the {port_name(open)} of {the(open.device)}?"
    :next_device(open) if open.device is :piece(piece) and piece.part.kind == :cable =>
      "Where does the other end of {the(open.device)} go?"
    :next_device(open) => "What is {the(open.device)} plugged into?"
    :its_socket(_, device) => "Which socket of {the(device)} is it in?"
    :finished => "That's everything."
  }
}

pub fn hint(question: Question) -> Text {
  match question {
    :laptop => "The model is on the sticker underneath. Or go by the sockets along its edges."
    :monitor(0) => "Begin with a monitor that works, if any does. The laptop's own doesn't count."
    :monitor(_) => "The model is on the lower edge of the frame."
    :screen_socket(_) => "Look at the back of the monitor, and match the shape."
    :next_device(open) if open.port().fitting == :socket =>
      "Follow it with your hand, and look at its other end too."
    :next_device(open) => "Look for its {port_name(open)}, on the side that's away from the screen."
    :its_socket(_, _) => "Sockets that look alike don't always do the same thing."
    :symptom | :finished => ""
  }
}

pub fn label(question: Question, answer: Answer) -> Text {
  match answer {
    :symptom(symptom) => symptom.label
    :laptop(laptop) => laptop.title
    :monitor(monitor) => monitor.title
    :device(device) => device.name()
    :socket(jack) => capitalized(jack.port().label)
    :nothing => match question {
      :monitor(_) => "No more screens"
      :screen_socket(_) => "None of them"
      else => "Nothing"
    }
  }
}

// What helps someone to recognize the answer.
pub fn detail(question: Question, answer: Answer) -> Text {
  match answer {
    :symptom(symptom) => symptom_detail(symptom)
    :laptop(laptop) => laptop.about
    :monitor(monitor) => monitor.native.label
    :device(:piece(piece)) => piece.part.mark
    :device(_) => "Straight into the laptop"
    :socket(jack) if question is :screen_socket(_) => jack.port().shape.looks
    :socket(_) => ""
    :nothing => match question {
      :monitor(_) => "Show the diagnosis"
      :screen_socket(_) => "It has no cable yet"
      else => "It isn't connected"
    }
  }
}

table symptom_detail(symptom: Symptom) -> Str {
  :blank   => "It's dark, or says “No signal”"
  :blurry  => "Text is soft, or everything is too big"
  :copying => "It shows the same as the other one"
}
