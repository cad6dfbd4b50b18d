.map { grid-area: map; justify-self: end; margin: 0; padding: 0.4rem }
#map { display: block; width: min(12rem, 25vh); cursor: crosshair }
.map button { display: none }
figcaption { margin: 0.2rem 0 0; color: var(--dim); font-size: 0.68rem; text-align: center }

.paving { fill: #575180 }
.houses { fill: #211e44 }
.green { fill: #3f7d5c }
.market { fill: #96625f }
.water { fill: #4463b8 }
.gate { fill: #b99f86 }
.wheel { fill: none; stroke: #f4e4f0; stroke-width: 1; stroke-dasharray: 2 1 }
.poster { fill: #0b0a1c; stroke: var(--watch); stroke-width: 0.8 }
.giver { fill: #ff7ab8; stroke: var(--night); stroke-width: 0.8 }
.goal { fill: rgb(125 255 200 / 0.45); stroke: #7dffc8; stroke-width: 1.2 }
.destination { fill: none; stroke: white; stroke-width: 1.2 }
.you { fill: white; stroke: var(--night); stroke-width: 1; stroke-linejoin: round }

.names {
  fill: var(--cream);
  stroke: var(--night);
  stroke-width: 1.6;
  stroke-linejoin: round;
  paint-order: stroke;
  font-size: 7.2px;
  text-anchor: middle;
  pointer-events: none;
  user-select: none;
}

text { dominant-baseline: central }
.person { fill: #ffb3d7 }

.key { display: grid; grid-template-columns: auto auto; margin: 0.1rem 0.2rem 0; padding: 0; font-size: 0.68rem; line-height: 1.35 }
.key li { display: flex; align-items: center; gap: 0.4em; margin: 0; white-space: nowrap }
.key li::before { content: ""; box-sizing: border-box; width: 0.9em; height: 0.9em }
.for-you::before { background: white; clip-path: polygon(50% 0, 90% 100%, 50% 78%, 10% 100%) }
.for-giver::before { border-radius: 50%; background: #ff7ab8 }
.key .for-poster::before { height: 0.45em; border: 1px solid var(--watch); background: #0b0a1c }
.for-goal::before { border: 1.5px solid #7dffc8; border-radius: 50%; background: rgb(125 255 200 / 0.45) }
.for-houses::before { border: 1.5px solid #575180; background: #211e44 }
.for-destination::before { border: 1.5px solid white; border-radius: 50% }

.map-sheet { width: fit-content; max-width: none; max-height: none; padding: 0.5rem }
.map-sheet[open] { display: grid; grid-template: auto 1fr / auto auto; gap: 0.25rem }
.map-sheet > * { margin: 0 }
.map-sheet > svg { grid-row: span 2; width: min(100vw - 7.25rem, (100dvh - 2rem) * 114 / 188) }
.map-sheet button { justify-self: end }
.map-sheet .key { grid-template-columns: auto; align-self: end; gap: 0.3rem; font-size: 0.8rem }

@container small (width) {
  .map { padding: 0.25rem }
  #map { width: min(5.4rem, 26vh) }
  .map :is(text, .key, figcaption) { display: none }
  .map button { display: flex; width: 100% }
}
