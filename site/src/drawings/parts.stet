// A part is drawn from its own ports, so a new one in the catalog needs no new drawing.
import ../rules/catalog { Part }
import ../rules/desk { Device, Piece }
import ../rules/ports { Port }
import ./connectors { Glyph }

// The laptop's side is on the left, unless the part `is_turned`.
pub view PartDrawing(part: Part, is_turned: Bool = false) {
  live ends = Device.piece(Piece { part }).ports()

  <svg viewBox="-100 -44 200 88" aria-hidden="true" class="part-{part.name}">
    <g transform="scale({if is_turned { -1 } else { 1 }} 1)">
      if part.kind == :cable { <Cable ends={@ends}/> } else { <Box ends={@ends}/> }
    </g>
  </svg>
}

view Cable(ends: [Port]) {
  <path class="cord" d="M-60 8C-52 46 26 40 26-8C26-44-26-44-26-8C-26 40 52 46 60 8"/>
  <Glyph shape={ends[0].shape} fitting={:plug} x={-63} y={-2} scale={0.9}/>
  <Glyph shape={ends[1].shape} fitting={:plug} x={63} y={-2} scale={0.9}/>
  if ends[0].flow == :input { <path class="arrow" d="M-10-10H10M3-17L10-10 3-3"/> }
}

// An adapter or a dock, with its outputs one above another.
view Box(ends: [Port]) {
  live outputs = ends.size - 1
  live height = @outputs * 24 + 14

  if ends[0].fitting == :plug {
    <path class="cord" d="M-50 0C-25-14-15 14 10 0"/>
    <rect class="body" x="4" y={-@height / 2} width="92" height={@height} rx="9"/>
  } else {
    <rect class="body" x="-96" y={-@height / 2} width="192" height={@height} rx="9"/>
  }
  <path class="arrow small" d="M12-4L16 0 12 4"/>
  <Glyph shape={ends[0].shape} fitting={ends[0].fitting} x={-63} scale={0.9}/>
  for row, output in ends[1..] key row {
    <Glyph
      shape={output.shape}
      fitting={:socket}
      x={56}
      y={row * 24 - (@outputs - 1) * 12}
      scale={if @outputs == 1 { 0.9 } else { 0.72 }}
    />
  }
}
