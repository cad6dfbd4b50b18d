.help { width: min(36rem, 100vw - 1.5rem); max-width: none }
h2 { margin: 0; font-size: 1.6rem }
p { margin: 0.75rem 0 }
.muted { color: var(--dim); font-size: 0.85rem }
.keys { display: grid; grid-template-columns: 2fr 3fr; align-items: start; gap: 2rem }

/* Its button takes the focus, which would otherwise scroll the help to its end as it opens. */
footer { position: sticky; bottom: 0; text-align: right }

@media (hover: none) { .keys, .paused-keys { display: none } }
