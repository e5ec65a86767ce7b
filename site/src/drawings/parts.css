svg { display: block; width: 100% }

.cord { fill: none; stroke: var(--cord); stroke-width: 5.5; stroke-linecap: round }
.body { fill: var(--molding); stroke: var(--edge); stroke-width: 1.2 }
.arrow { fill: none; stroke: #e8912d; stroke-width: 3; stroke-linecap: round; stroke-linejoin: round }
.arrow.small { stroke-width: 2.2 }

/* Cables that have the same plugs look as the catalog says they do. */
.part-thin_hdmi .cord { stroke-width: 2.5 }
.part-charging .cord { stroke-width: 3; stroke: light-dark(#b4bec8, #f2f5f8) }
.part-usb_c .cord { stroke-width: 7.5 }
.part-premium_hdmi .cord { stroke-width: 7.5; stroke-dasharray: 4 1.5; stroke-linecap: butt }
.part-spark .arrow, .part-beacon .arrow { stroke: #4db5ff }
