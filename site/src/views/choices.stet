// The answers to a question, as cards with drawings.
import icons { Icon }
import ../drawings/connectors { Connector }
import ../drawings/machines { LaptopDrawing, MonitorDrawing, SocketStrip }
import ../drawings/parts { PartDrawing }
import ../links { link_to }
import ../rules/diagnosis { Symptom }
import ../rules/interview { Answer, Interview }
import ../words/questions

// The second half of a double click lands on the next question's card, so a card ignores it.
pub view Choices(interview: Interview) {
  <ul class="choices" class.few={interview.question == :symptom}>
    for answer in interview.choices() key answer.word() {
      label = questions.label(interview.question, answer)
      <li class.last-word={answer == :nothing and interview.question is :monitor(_)}>
        <a
          class="choice"
          class.known={is_known(interview, answer)}
          href={link_to(interview.address_after(answer))}
          aria-label={label}
          on.click={if event.click_count > 1 { event.prevent_default() }}
        >
          <div class="drawing"><Drawing interview={interview} answer={answer}/></div>
          <strong>{label}</strong>
          <small>
            if answer is :device(:piece(_)) and is_known(interview, answer) {
              "The one that you've already traced"
            } else {
              {questions.detail(interview.question, answer)}
            }
          </small>
        </a>
      </li>
    }
  </ul>
}

// Whether this answer is something that's on the diagram already.
fn is_known(interview: Interview, answer: Answer) -> Bool {
  match answer {
    :device(:piece(piece)) => interview.desk.pieces().has(piece)
    :device(_) => true
    else => false
  }
}

view Drawing(interview: Interview, answer: Answer) {
  match answer {
    :symptom(symptom) => <TwoScreens symptom={symptom}/>
    :laptop(laptop) => {
      <div class="machine"><LaptopDrawing laptop={laptop}/></div>
      <SocketStrip ports={laptop.ports()}/>
    }
    :monitor(monitor) => {
      <div class="machine monitor-{monitor.name}">
        <MonitorDrawing face={:sharp(interview.desk.screens.size)}/>
      </div>
      <SocketStrip ports={monitor.ports()}/>
    }
    :device(:piece(piece)) => <PartDrawing
      part={piece.part}
      is_turned={interview.would_turn(piece)}
    />
    :device(_) => <div class="machine"><LaptopDrawing laptop={interview.desk.laptop}/></div>
    :socket(jack) => <div class="socket"><Connector port={jack.port()}/></div>
    :nothing => <Icon
      name={if interview.question is :monitor(_) { icons.check } else { icons.unplug }}
    />
  }
}

view TwoScreens(symptom: Symptom) {
  <div class="pair">
    <MonitorDrawing face={:sharp(0)}/>
    match symptom {
      :blank => <MonitorDrawing face={:no_signal}/>
      :blurry => <MonitorDrawing face={:soft(1)}/>
      :copying => <MonitorDrawing face={:sharp(0)}/>
    }
  </div>
}
