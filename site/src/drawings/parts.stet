// A part is drawn from its own ports, so a new one in the catalog needs no new drawing.
import ../rules/catalog { Part }
import ../rules/ports { Port }
import ./connectors { Glyph }

// The laptop's side is on the left, unless the part `is_turned`.
pub view PartDrawing(part: Part, is_turned: Bool = false) {
  <svg viewBox="-100 -44 200 88" aria-hidden="true" class="part-{part.name}">
    <g transform="scale({if is_turned { -1 } else { 1 }} 1)">
      if part.kind == :cable {
        <Cable inlet={part.inlet()} outlet={part.outlets()[0]}/>
      } else {
        <Box inlet={part.inlet()} outlets={part.outlets()}/>
      }
    </g>
  </svg>
}

view Cable(inlet: Port, outlet: Port) {
  <path class="cord" d="M-60 8C-52 46 26 40 26-8C26-44-26-44-26-8C-26 40 52 46 60 8"/>
  <Glyph shape={inlet.shape} fitting={:plug} x={-63} y={-2} scale={0.9}/>
  <Glyph shape={outlet.shape} fitting={:plug} x={63} y={-2} scale={0.9}/>
  if inlet.flow == :input { <path class="arrow" d="M-10-10H10M3-17L10-10 3-3"/> }
}

// An adapter or a dock, with its outlets one above another.
view Box(inlet: Port, outlets: [Port]) {
  live height = outlets.size * 24 + 14

  if inlet.fitting == :plug {
    <path class="cord" d="M-50 0C-25-14-15 14 10 0"/>
    <rect class="body" x="4" y={-@height / 2} width="92" height={@height} rx="9"/>
  } else {
    <rect class="body" x="-96" y={-@height / 2} width="192" height={@height} rx="9"/>
  }
  <path class="arrow small" d="M12-4L16 0 12 4"/>
  <Glyph shape={inlet.shape} fitting={inlet.fitting} x={-63} scale={0.9}/>
  for row, outlet in outlets key row {
    <Glyph
      shape={outlet.shape}
      fitting={:socket}
      x={56}
      y={row * 24 - (outlets.size - 1) * 12}
      scale={if outlets.size == 1 { 0.9 } else { 0.72 }}
    />
  }
}
