svg { display: block }
svg:not(svg svg) { width: 100% }

.bezel { fill: var(--molding); stroke: var(--edge) }
.stand { fill: var(--edge) }
.glass { fill: #0a0f14 }
.no-signal { stroke: #4a5866; stroke-width: 3; stroke-linecap: round }
.soft { filter: blur(3px) }

.scene-0 { --tint: var(--picture-0) }
.scene-1 { --tint: var(--picture-1) }
.scene-2 { --tint: var(--picture-2) }
.sky { fill: var(--tint) }
.shade { fill: color-mix(in oklab, var(--tint) 35%, #0a1622) }
.light { fill: #fffdf5 }

.lid { fill: var(--case); stroke: var(--edge) }
.notch { fill: #0003 }
.bird { fill: none; stroke: var(--case); stroke-width: 4; stroke-linecap: round; stroke-linejoin: round }
.laptop-heron { --case: #9fb0c0 }
.laptop-finch { --case: #e6cfa5 }
.laptop-kestrel { --case: #d7dde3 }
.laptop-osprey { --case: #64788f }
.laptop-dodo { --case: #8d8779 }
