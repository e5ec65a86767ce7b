svg { display: block; width: 100% }
path { stroke-linejoin: round; stroke-linecap: round }

.molding { fill: var(--molding); stroke: var(--edge); stroke-width: 1.2 }
.metal { stroke: var(--metal); stroke-width: 2; fill: #0b1117 }
.core, .blade { fill: none; stroke: #d9b25f; stroke-width: 3 }
.screw { fill: var(--metal) }

/* A plug is a bright shell round a slot, and a socket is a dark hole round a tongue. */
.plug .metal { fill: #c9d3dc; stroke: #eef3f7; stroke-width: 1 }
.plug .core, .plug .blade { stroke: #17212b }

.shape-vga .molding { fill: #2f66d0 }
.shape-dvi .molding { fill: #ebe7dc }
.shape-dvi.plug .metal { stroke: #7b8894 }
.shape-vga .core, .shape-dvi .core { stroke-dasharray: 0 5.6; stroke-width: 3.2 }
