#label { margin: 0; color: var(--cream); font-size: 1rem; font-weight: 650; font-variant-numeric: tabular-nums }

@container small (width) { #label { padding-block: 0.3rem; font-size: 0.8rem } }
@media (max-width: 350px) { #label { padding-inline: 0.4rem; font-size: 0.68rem } }
