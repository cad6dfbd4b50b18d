.map { grid-area: map; justify-self: end; margin: 0; padding: 0.4rem }
svg { display: block; width: min(8.5rem, 22vh); cursor: crosshair }
figcaption { margin: 0.2rem 0 0; color: var(--dim); font-size: 0.68rem; text-align: center }

.paving { fill: #575180 }
.houses { fill: #211e44 }
.green { fill: #3f7d5c }
.market { fill: #96625f }
.water { fill: #4463b8 }
.gate { fill: #b99f86 }
.wheel { fill: none; stroke: #f4e4f0; stroke-width: 1; stroke-dasharray: 2 1 }
.poster { fill: #0b0a1c; stroke: var(--watch); stroke-width: 0.8 }
.giver { fill: #ff7ab8; stroke: var(--night); stroke-width: 0.8 }
.goal { fill: rgb(125 255 200 / 0.45); stroke: #7dffc8; stroke-width: 1.2 }
.destination { fill: none; stroke: white; stroke-width: 1.2 }
#you { fill: white; stroke: var(--night); stroke-width: 1; stroke-linejoin: round }

@media (max-width: 700px), (max-height: 560px) {
  svg { width: min(5.4rem, 26vh) }
  figcaption { display: none }
}
