// Connectors, seen face on. Each is drawn about the origin, and roughly to scale with the others.
import ../rules/ports { Fitting, Port, Shape }

// `shell` is the outline, `core` is the tongue or the pins, and `width` is that of the molding.
data Outline { shell: Literal, core: Literal, width: Int }

fn outline(shape: Shape) -> Outline {
  match shape {
    :usb_c => Outline {
      shell: "M-11-7H11A7 7 0 0 1 11 7H-11A7 7 0 0 1-11-7Z",
      core: "M-10 0H10",
      width: 48,
    }
    :usb_a => Outline { shell: "M-21-9H21V9H-21Z", core: "M-15-3H15M-15-2H15", width: 54 }
    :hdmi => Outline {
      shell: "M-25-9H25V1L21 2 16 9H-16L-21 2-25 1Z",
      core: "M-17-2H17",
      width: 62,
    }
    :display_port => Outline { shell: "M-26-9H26V9H-18L-26 1Z", core: "M-17 1V-2H19V2", width: 64 }
    :mini_dp => Outline { shell: "M-13-9H13V3L7 9H-7L-13 3Z", core: "M-7-2H7", width: 38 }
    :dvi => Outline {
      shell: "M-23-11H23Q26-11 26-8L25 8Q25 11 22 11H-22Q-25 11-25 8L-26-8Q-26-11-23-11Z",
      core: "M-20-6H9M-20 0H9M-20 6H9",
      width: 78,
    }
    :vga => Outline {
      shell: "M-18-11H18Q23-11 22-6L19 7Q18 11 14 11H-14Q-18 11-19 7L-22-6Q-23-11-18-11Z",
      core: "M-13-6H12M-10 0H15M-13 6H12",
      width: 72,
    }
  }
}

// A connector for use inside a larger drawing.
pub view Glyph(shape: Shape, fitting: Fitting, x: Int = 0, y: Int = 0, scale: F64 = 1.0) {
  live lines = outline(shape)
  live half = @lines.width / 2
  live has_screws = shape is :dvi | :vga

  <g class="shape-{shape.name} {fitting.name}" transform="translate({x} {y}) scale({scale})">
    if fitting == :plug or @has_screws {
      <rect class="molding" x={-@half} y="-16" width={@lines.width} height="32" rx="9"/>
    }
    <path class="metal" d={@lines.shell}/>
    <path class="core" d={@lines.core}/>
    if shape == :dvi { <path class="blade" d="M15 0H21"/> }
    if @has_screws {
      <circle class="screw" cx={7 - @half} r="3.5"/>
      <circle class="screw" cx={@half - 7} r="3.5"/>
    }
  </g>
}

pub view Connector(port: Port) {
  <svg viewBox="-44 -20 88 40" role="img" aria-label="{port.shape.label} {port.fitting.name}">
    <Glyph shape={port.shape} fitting={port.fitting}/>
  </svg>
}
