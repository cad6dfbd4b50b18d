#chart { grid-area: chart; align-self: end; font-variant-numeric: tabular-nums }

.watch { color: var(--watch) }
.town { color: var(--town) }
.tower { color: #ff9ccb }

.plot { display: grid; grid-template: "latest svg" 1fr "earliest svg" 1fr / auto minmax(0, 1fr); column-gap: 0.35rem }
.plot small { color: var(--dim); font-size: 0.62rem; line-height: 1 }
.latest { grid-area: latest }
.earliest { grid-area: earliest; align-self: end }
svg { grid-area: svg; width: 100%; height: clamp(3.25rem, 25vh - 4rem, 10rem); overflow: visible; background: rgb(255 255 255 / 0.06) }
svg * { fill: none; stroke: currentColor; stroke-width: 2; vector-effect: non-scaling-stroke }
polyline.watch { stroke-dasharray: 5 4 }
.dot { stroke-width: 7; stroke-linecap: round }
#cursor { stroke-width: 1 }

ul { margin: 0; padding: 0 }
li { display: flex; align-items: center; gap: 0.4em; margin: 0; white-space: nowrap }
li::before { content: ""; flex: 0 1 1.1em; border-top: 2px solid }
li.watch::before { border-top-style: dashed }
li b { margin-left: auto; color: inherit }
p { color: var(--dim); font-size: 0.9em }

@container small (width) {
  #chart { align-self: start; max-height: 100%; overflow-y: auto; font-size: 0.72rem; line-height: 1.25 }
  svg { height: clamp(2.75rem, 100dvh - 16rem, 10rem) }
}

/* On a phone that's upright, the readings go beside the lines. */
@container upright (width) {
  #chart { grid-template-columns: minmax(0, 1fr) auto; column-gap: 0.6rem; line-height: 1.15 }
  svg { height: clamp(4.5rem, 40dvh - 9rem, 10rem) }
  ul { align-self: center }
  li { display: grid; grid-template-columns: 1.1em auto; row-gap: 0 }
  li b { grid-column: 2; margin: 0 }
  p { grid-column: 1 / -1 }
}
