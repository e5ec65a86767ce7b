// A desk, drawn as cards joined by wires. It runs across where there's room, and otherwise upward.
import ../rules/desk { Desk, Device, Link }
import ../rules/diagnosis { Finding }
import ../rules/ports { gigabits }
import ../rules/sizes { Sizing, lack_on, need_on }
import ./layout { Node, Wire, lay_out }
import ./machines { Face, LaptopDrawing, MonitorDrawing }
import ./parts { PartDrawing }

pub type Tone = asked | fault | warning | stock | shop | stays

// A few words that are pinned to a device's card.
pub data Flag { device: Device, text: Text, tone: Tone }

// Without `findings`, the screens are off and the wires have no figures. A device gets the
// first of its flags. `sizing` says which sizes the figures are for.
pub view Diagram(
  desk: Desk,
  label: Str,
  sizing: Sizing,
  findings: [Finding] = [],
  flags: [Flag] = [],
) {
  live layout = lay_out(desk)

  <figure class="diagram dark" aria-label={label} style.--columns={@layout.columns}>
    <div
      class="board"
      class.crowded={@layout.lanes > 2 and not desk.parked.is_empty()}
      style.--lanes={@layout.lanes}
    >
      <svg class="wires" viewBox="0 0 1 1" preserveAspectRatio="none" aria-hidden="true">
        <g class="turn">
          <g transform="scale({1.0 / F64(@layout.columns)} {1.0 / F64(@layout.lanes)})">
            for at, wire in @layout.wires key at {
              <Strands wire={wire} pictures={pictures_on(desk, findings, wire.link)}/>
            }
          </g>
        </g>
      </svg>
      for node in @layout.nodes key node.device.name() {
        flag = flags.first_where(it => it.device == node.device)
        <Card node={node} findings={findings} flag={flag}/>
      }
      for at, wire in @layout.wires key at {
        has_figures = not findings.is_empty() and desk.screens_on(wire.link) > 0
        <Joint wire={wire} desk={desk} sizing={sizing} has_figures={has_figures}/>
      }
    </div>
  </figure>
}

// The pictures that pass through a link, each by the number of the screen that it's drawn for.
fn pictures_on(desk: Desk, findings: [Finding], link: Link) -> List<Int> {
  var pictures = Set<Int>()
  for number, finding in findings {
    if not desk.screens[number].chain.has(link) { continue }
    pictures.add(finding.picture(number) else continue)
  }

  pictures.keys()
}

view Strands(wire: Wire, pictures: [Int]) {
  if pictures.is_empty() { <path class="idle" d={wire.path()}/> }
  for at, picture in pictures key picture {
    path = wire.path(shift: 0.045 * (F64(at) - F64(pictures.size - 1) / 2.0))
    <path class="strand picture-{picture}" d={path}/>
    <path class="pulse" d={path}/>
  }
}

view Card(node: Node, findings: [Finding], flag: Flag?) {
  <div
    class="node"
    class.is-screen={node.device is :screen(_, _)}
    data-tone={flag?.tone.name}
    style.--column={node.column}
    style.--lane={node.lane}
  >
    match node.device {
      :laptop(laptop) => <LaptopDrawing laptop={laptop}/>
      :piece(piece) => <PartDrawing part={piece.part} is_turned={node.is_turned}/>
      :screen(number, _) => <MonitorDrawing face={face(number, findings)}/>
    }
    <strong>{node.device.name()}</strong>
    if node.device is :screen(number, monitor) {
      <small>
        "{monitor.title} · {if findings.get(number) is some(it) { outcome(it) } else { monitor.native.label }}"
      </small>
    }
    if flag is some(pinned) { <span class="flag">{pinned.text}</span> }
  </div>
}

fn face(number: Int, findings: [Finding]) -> Face {
  finding = findings.get(number) else return :off
  match finding.showing {
    :nothing => :no_signal
    :copy_of(other) => :sharp(other)
    :own(_) => if finding.symptom() is none { :sharp(number) } else { :soft(number) }
  }
}

fn outcome(finding: Finding) -> Text {
  match finding.showing {
    :nothing => "blank"
    :copy_of(other) => "copy of {other + 1}"
    :own(size) => if finding.symptom() is none { size.label } else { "blurry {size.label}" }
  }
}

// Names the socket where two devices meet, and compares what's needed there with what it carries.
view Joint(wire: Wire, desk: Desk, sizing: Sizing, has_figures: Bool) {
  live (column, lane) = wire.label_place()
  live socket = if wire.link.from.port().fitting == :socket { wire.link.from } else { wire.link.to }
  live rate = wire.link.rate()
  live need = need_on(desk, wire.link, sizing)
  live lack = lack_on(desk, wire.link, sizing)

  <div
    class="joint"
    class.over={has_figures and @lack is not none}
    style.--column={@column}
    style.--lane={@lane}
  >
    <span>{@socket.port().label}</span>
    if has_figures {
      <span class="meter" style.--filled="{min(100, 100 * @need / max(1, @rate))}%"></span>
      <span class="figures">
        if @lack == :video {
          "No video"
        } else if @lack == :pictures {
          {wire.link.pictures().with_noun("picture", "pictures")}
        } else {
          "{gigabits(@need)} of {gigabits(@rate)}"
        }
      </span>
    }
  </div>
}
