@import "stet/look";

@palette { color: #f2b84b; gray: neutral }

:root {
  --radius: 10px;
  --font-heading: "Iowan Old Style", "Palatino Linotype", Palatino, Georgia, serif;
  --night: #15132e;
  --cream: #fff4e0;
  --dim: #c3bcdc;
  --watch: #ffd27a;
  --town: #9fdcff;
  --edge: 1rem;
}

html, body { height: 100%; overflow: hidden; background: var(--night) }

/* The town fills the window, and everything else floats over it. */
main { position: fixed; inset: 0; color: var(--cream) }

#street { position: absolute; inset: 0; width: 100%; height: 100%; touch-action: none; cursor: grab }
#street:active { cursor: grabbing }

main > header {
  position: absolute;
  inset: var(--edge) var(--edge) auto;
  display: flex;
  align-items: center;
  gap: 0.4rem;
  pointer-events: none;
}

main > header button { pointer-events: auto; white-space: nowrap }
#finds { color: var(--watch); font-variant-numeric: tabular-nums }
h1 { margin: 0 auto 0 0; font-size: 1.35rem; text-shadow: 0 1px 8px var(--night) }

.glass {
  background: rgb(21 19 46 / 0.88);
  border: 1px solid rgb(255 255 255 / 0.14);
  border-radius: 14px;
  box-shadow: 0 6px 24px rgb(10 8 30 / 0.35);
}

.caption { color: var(--dim); font-size: 0.7rem; letter-spacing: 0.08em; text-transform: uppercase }

.cards {
  position: absolute;
  top: calc(var(--edge) + 2.9rem);
  left: var(--edge);
  display: grid;
  gap: 0.5rem;
  width: 18.5rem;
}

.panel { display: grid; gap: 0.45rem; padding: 0.7rem 0.9rem; font-size: 0.9rem; line-height: 1.35 }
.panel p { margin: 0 }

dialog { background: #1c1a3c; color: var(--cream) }
dialog h2 { font-family: var(--font-heading) }
dialog p { color: inherit }
button:not(.primary, .danger, .ghost, .glass, [role=tab]) { background: rgb(255 255 255 / 0.12) }
button:not(.primary, .danger, .ghost, .glass, [role=tab]):is(:hover, [aria-pressed=true]) { background: rgb(255 255 255 / 0.28) }
kbd:not(.shortcut) { border-color: rgb(255 255 255 / 0.4); background: rgb(255 255 255 / 0.1); color: var(--cream); font-size: 0.9em }

.toasts { --toasts-inset: auto var(--edge) 8rem auto }
.toast { background: #1c1a3c; color: var(--cream) }

/* News of a find can wait in the logbook, and shouldn't cover a dialog's buttons. */
.hushed .toast[data-kind=success] { display: none }

@media (max-width: 700px), (max-height: 560px) {
  :root { --edge: 0.5rem }
  h1 { font-size: 1.05rem; white-space: nowrap }
  .cards { gap: 0.35rem; width: min(16rem, 100% - 7.7rem) }
  .panel { gap: 0.3rem; padding: 0.5rem 0.65rem; font-size: 0.8rem }

  /* There's only room for the latest news. */
  .toast { padding-block: 0.3rem; font-size: 0.8rem }
  .toast[data-kind=success]:has(~ .toast) { display: none }

  /* The word is still there for a screen reader. */
  .word { position: absolute; clip-path: inset(50%) }
}

@media (max-width: 700px) { .toasts { --toasts-inset: auto var(--edge) 11.5rem auto } }
