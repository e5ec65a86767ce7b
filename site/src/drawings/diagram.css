.diagram {
  container-type: inline-size;
  /* Nothing is written in this size. It makes 58em the width that the diagram needs to run across. */
  font-size: max(1rem, var(--columns) * 10.7rem / 58);
  overflow-x: auto;
  margin: 0;
  padding: 0.75rem 0.25rem;
  border-radius: 1.1rem;
  background: radial-gradient(#ffffff14 1px, transparent 1.5px) 0 0 / 18px 18px, #121d27;
  color: #eef3f7;
}

/* Upward is the default: the laptop is at the bottom, and the screens are along the top. */
.board { position: relative; height: calc(var(--columns) * var(--pitch, 11.5rem)); max-width: calc(var(--lanes) * 14rem); margin-inline: auto }
.board:not(:has(.meter)) { --pitch: 9.5rem }
.wires { position: absolute; inset: 0; width: 100%; height: 100%; max-width: none; overflow: visible }
.turn { transform: matrix(0, -1, 1, 0, 0, 1) }
.node, .joint {
  position: absolute;
  left: calc((var(--lane) + 0.5) / var(--lanes) * 100%);
  top: calc(100% - (var(--column) + 0.5) / var(--columns) * 100%);
  translate: -50% -50%;
  text-align: center;
}

.node {
  display: grid;
  justify-items: center;
  width: min(9rem, 100% / var(--lanes) - 0.4rem);
  padding: 0.35rem 0.3rem;
  border: 1.5px solid #32434f;
  border-radius: 0.75rem;
  background: #1b2a36;
  font-size: 0.75rem;
  line-height: 1.2;
}
.node > :global(svg) { width: auto; max-width: 100%; height: 3rem; margin-bottom: 0.2rem }
.node strong { font-weight: 600 }
.node small { color: #a9b8c6; font-size: 0.7rem }

.joint {
  display: grid;
  gap: 2px;
  width: max-content;
  max-width: calc(100% / var(--lanes) - 0.25rem);
  padding: 0.15rem 0.35rem;
  border: 1px solid #32434f;
  border-radius: 0.4rem;
  background: #0c141b;
  color: #c5d1dc;
  font-size: 0.68rem;
  line-height: 1.15;
}
.figures { font-variant-numeric: tabular-nums; font-weight: 600; color: #eef3f7; white-space: nowrap }
.meter { height: 3px; border-radius: 2px; background: linear-gradient(90deg, #4fd6a0 var(--filled), #32434f 0) }
.joint.over { border-color: #ff7a70 }
.joint.over .figures { color: #ff9a92 }
.joint.over .meter { background: #ff7a70 }

path { fill: none; vector-effect: non-scaling-stroke; stroke-linecap: round }
.idle { stroke: #64788c; stroke-width: 3; stroke-dasharray: 1 7 }
.strand { stroke-width: 4 }
.picture-0 { stroke: var(--picture-0) }
.picture-1 { stroke: var(--picture-1) }
.picture-2 { stroke: var(--picture-2) }
.pulse { stroke: #fff; stroke-width: 2; stroke-dasharray: 2 22; opacity: 0.85 }
@media (prefers-reduced-motion: no-preference) { .pulse { animation: flow 1s linear infinite } }
@keyframes flow { to { stroke-dashoffset: -24 } }

[data-tone=asked] { --tone: #5eead4 }
[data-tone=fault] { --tone: #ff7a70 }
[data-tone=warning] { --tone: #f0c987 }
[data-tone=stock] { --tone: #4fd6a0 }
[data-tone=shop] { --tone: #ff9fd0 }
[data-tone=stays] { --tone: #9cc7ff }
.node[data-tone] { border-color: var(--tone) }
.node[data-tone=fault] { box-shadow: 0 0 1.5rem #ff7a7055 }
.flag {
  position: absolute;
  top: 0;
  translate: 0 -60%;
  padding: 0.1rem 0.5rem;
  border-radius: 1rem;
  background: var(--tone);
  color: #101820;
  font-size: 0.7rem;
  font-weight: 700;
  white-space: nowrap;
}

/* A phone has little room, and less when a dock with no screen takes a lane beside two or three others. */
@container (max-width: 30rem) {
  .flag { padding-inline: 0.3rem }
  .board.crowded { --pitch: 13rem }
  .crowded .node { font-size: 0.68rem }
  .crowded .flag { translate: 0 calc(0.45rem - 100%); border-radius: 0.6rem; white-space: normal }
  .crowded .joint { padding-inline: 0.2rem; font-size: 0.62rem }
}

/* Where there's room, it runs across, from the laptop on the left. */
@container (min-width: 58em) {
  .board { height: calc(var(--lanes) * 9.5rem); max-width: calc(var(--columns) * 19rem) }
  .turn { transform: none }
  .node, .joint {
    left: calc((var(--column) + 0.5) / var(--columns) * 100%);
    top: calc((var(--lane) + 0.5) / var(--lanes) * 100%);
  }
  .node { width: min(10rem, 100% / var(--columns) - 4.9rem); padding: 0.5rem 0.35rem; font-size: 0.8rem }
  .node > :global(svg) { height: auto; max-height: 5rem; width: 100% }
  .joint { max-width: 4.7rem; padding-inline: 0.2rem }
}
