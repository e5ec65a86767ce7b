// Laptops and monitors.
import ../rules/catalog { Laptop }
import ../rules/ports { Port }
import ./connectors { Glyph }

// What a drawn monitor shows. Each screen's own picture has a scene, by the screen's number.
pub type Face = off | no_signal | sharp(scene: Int) | soft(scene: Int)

pub view MonitorDrawing(face: Face) {
  <svg viewBox="0 0 160 108" aria-hidden="true">
    <path class="stand" d="M72 90H88L91 102H104V107H56V102H69Z"/>
    <rect class="bezel" x="4" y="1" width="152" height="91" rx="6"/>
    <svg x="8" y="5" width="144" height="82" viewBox="0 0 144 82">
      <rect class="glass" width="144" height="82"/>
      match face {
        :off => {}
        :no_signal => <path class="no-signal" d="M62 31L82 51M82 31L62 51"/>
        :sharp(scene) => <Scene number={scene}/>
        :soft(scene) => <g class="soft"><Scene number={scene}/></g>
      }
    </svg>
  </svg>
}

// The scenes' colors are those of the strands that carry them in a diagram.
view Scene(number: Int) {
  <g class="scene scene-{number}">
    <rect class="sky" width="144" height="82"/>
    match number {
      0 => {
        <circle class="light" cx="108" cy="22" r="10"/>
        <path class="shade" d="M0 82V62L38 24 66 54 84 40 144 76V82Z"/>
        <path class="light" d="M38 24L50 37 43 35 38 41 33 35 26 36Z"/>
      }
      1 => {
        <path class="shade" d="M16 72V52H32V72ZM40 72V40H56V72ZM64 72V46H80V72ZM88 72V28H104V72Z"/>
        <path class="light" d="M112 72V14H128V72ZM16 12H64V16H16ZM16 21H48V24H16Z"/>
      }
      else => {
        <rect class="light" x="30" y="10" width="84" height="72" rx="3"/>
        <path
          class="shade"
          d="M40 20H80V26H40ZM40 34H104V37H40ZM40 44H104V47H40ZM40 54H104V57H40ZM40 64H84V67H40Z"
        />
      }
    }
  </g>
}

pub view LaptopDrawing(laptop: Laptop) {
  <svg viewBox="0 0 160 92" aria-hidden="true" class="laptop-{laptop.name}">
    <rect class="lid" x="22" y="2" width="116" height="76" rx="6"/>
    <rect class="glass" x="27" y="7" width="106" height="66" rx="2"/>
    <path class="bird" d="M54 36Q70 26 80 46Q90 26 106 36"/>
    <path class="lid" d="M4 80H156V83Q156 90 148 90H12Q4 90 4 83Z"/>
    <path class="notch" d="M66 80H94Q94 84 90 84H70Q66 84 66 80Z"/>
  </svg>
}

// The edge of a laptop or the back of a monitor, with its sockets in a row.
pub view SocketStrip(ports: [Port]) {
  <svg viewBox="-170 -22 340 44" aria-hidden="true">
    for at, port in ports key at {
      <Glyph shape={port.shape} fitting={:socket} x={at * 82 - (ports.size - 1) * 41}/>
    }
  </svg>
}
