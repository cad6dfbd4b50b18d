@import "stet/look";
@import "./layouts.css";
@import "./notices.css";

@palette { color: #f2b84b; gray: neutral }

:root {
  --radius: 10px;
  --font-heading: "Iowan Old Style", "Palatino Linotype", Palatino, Georgia, serif;
  --night: #15132e;
  --cream: #fff4e0;
  --dim: #c3bcdc;
  --watch: #ffd27a;
  --town: #9fdcff;
}

html, body { height: 100%; overflow: hidden; background: var(--night) }

/* The town fills the window, and everything else floats over it. */
main { position: fixed; inset: 0; color: var(--cream) }

#street { position: absolute; inset: 0; width: 100%; height: 100%; touch-action: none; cursor: grab }
#street:active { cursor: grabbing }
main.paused :is(#street, #map) { cursor: default }

/* Each panel has a cell of its own, so none can cover another. */
.panels {
  position: absolute;
  inset: var(--edge);
  display: grid;
  grid-template:
    "bar bar" auto
    "cards map" minmax(0, 1fr)
    "dashboard dashboard" auto / minmax(0, 18.5rem) minmax(6.4rem, 1fr);
  align-items: start;
  gap: 0.6rem;
  pointer-events: none;
}

.controls { display: contents }

.panels > :not(header), .panels > header button { pointer-events: auto }

.panels > header { grid-area: bar; display: flex; align-items: center; gap: 0.4rem }
.panels > header button { white-space: nowrap }
#finds { color: var(--watch); font-variant-numeric: tabular-nums }
h1 { margin: 0 auto 0 0; font-size: 1.35rem; text-shadow: 0 1px 8px var(--night) }

.glass {
  background: rgb(21 19 46 / 0.88);
  border: 1px solid rgb(255 255 255 / 0.14);
  border-radius: 14px;
  box-shadow: 0 6px 24px rgb(10 8 30 / 0.35);
}

.caption { color: var(--dim); font-size: 0.7rem; letter-spacing: 0.08em; text-transform: uppercase }

.cards { grid-area: cards; display: grid; gap: 0.5rem; max-height: 100% }

.panel { display: grid; gap: 0.45rem; padding: 0.7rem 0.9rem; font-size: 0.9rem; line-height: 1.35 }
.panel p { margin: 0 }

dialog { background: #1c1a3c; color: var(--cream) }
dialog h2 { font-family: var(--font-heading) }
dialog p { color: inherit }
button:not(.primary, .danger, .ghost, .glass, [role=tab]) { background: rgb(255 255 255 / 0.12) }
button:not(.primary, .danger, .ghost, .glass, [role=tab]):is(:hover, [aria-pressed=true]) { background: rgb(255 255 255 / 0.28) }
kbd:not(.shortcut) { border-color: rgb(255 255 255 / 0.4); background: rgb(255 255 255 / 0.1); color: var(--cream); font-size: 0.9em }

@container small (width) {
  h1 { font-size: 1.05rem; white-space: nowrap }
  .panels { gap: 0.35rem }

  /* What doesn't fit is scrolled to. That clips whatever is drawn outside a card. */
  .cards { gap: 0.35rem; overflow-y: auto; border-radius: var(--radius) }
  .cards > button { outline-offset: -4px; outline-color: var(--night) }
  .panel { gap: 0.3rem; padding: 0.5rem 0.65rem; font-size: 0.8rem }

  /* The word is still there for a screen reader. */
  .word { position: absolute; clip-path: inset(50%) }
}

/* The title makes room for the buttons. */
@media (max-width: 380px) { h1 { font-size: 0.85rem; line-height: 1.1; white-space: normal } }

/* On a phone that's held sideways, the cards take the whole height above the dashboard. */
@container sideways (width) {
  .panels { grid-template-areas: "cards bar" "cards map" "dashboard dashboard" }

  /* The title keeps clear of the middle, where the tower's tag and the pin are. */
  h1 { overflow: hidden; clip-path: inset(50%) }
}

/* A pause adds the chart under the cards, and the timeline over the dashboard. */
.paused .panels {
  grid-template:
    "bar bar bar" auto
    "cards controls map" minmax(0, 1fr)
    "chart controls map" auto / minmax(18.5rem, 1fr) minmax(0, 46rem) minmax(max-content, 1fr);
}

.paused .controls { grid-area: controls; align-self: end; display: flex; flex-direction: column; gap: inherit }
.paused .cards { overflow-y: auto; border-radius: 14px }

@media (min-width: 1000px) { .paused .cards, #chart { max-width: 18.5rem } }

@media (max-width: 999px) {
  .paused .panels {
    grid-template: "bar bar" auto "cards map" minmax(0, 1fr) "chart controls" auto / 16rem minmax(0, 1fr);
  }
}

/* On a phone the panels keep out of the middle, and the chart opens in place of the cards. */
@container small (width) {
  .paused .panels {
    grid-template:
      "bar bar" auto
      "cards map" auto
      "chart chart" minmax(0, 1fr)
      "controls controls" auto / minmax(0, 18.5rem) minmax(6.4rem, 1fr);
  }

  .paused h1 { overflow: hidden; clip-path: inset(50%); white-space: nowrap }
  .paused .cards { max-height: calc(40dvh - 3rem) }
  .panels:has(.fold[aria-expanded=false]) #chart { display: none }
  .panels:has(.fold[aria-expanded=true]) .cards > :not(#label) { display: none }
}

@container upright (width) {
  .panels:has(.fold[aria-expanded=true]) .map { display: none }
}

@container sideways (width) {
  .paused .panels {
    grid-template:
      "cards bar bar bar" auto
      "chart . dashboard map" minmax(0, 1fr)
      "timeline timeline timeline timeline" auto / min(18.5rem, 35%) minmax(0, 1fr) auto auto;
  }

  .paused .controls { display: contents }
  .panels:has(.fold[aria-expanded=false]) .cards { grid-row-end: chart; max-height: 100% }
}
