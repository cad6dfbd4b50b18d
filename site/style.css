@import "stet/look";

@palette { color: #f2b84b; gray: cool }

:root {
  --radius: 10px;
  --font-heading: "Iowan Old Style", "Palatino Linotype", Palatino, Georgia, serif;
  --night: #15132e;
  --cream: #fff4e0;
  --dim: #c3bcdc;
  --watch: #ffd27a;
  --town: #9fdcff;
  --edge: 1rem;
}

html, body { height: 100%; overflow: hidden; background: var(--night) }

/* The town fills the window, and everything else floats over it. */
main { position: fixed; inset: 0; color: var(--cream) }

#street { position: absolute; inset: 0; width: 100%; height: 100%; touch-action: none; cursor: grab }
#street:active { cursor: grabbing }

main > header {
  position: absolute;
  inset: var(--edge) var(--edge) auto;
  display: flex;
  align-items: center;
  gap: 0.4rem;
  pointer-events: none;
}

main > header button { pointer-events: auto; white-space: nowrap }
#finds { color: var(--watch); font-variant-numeric: tabular-nums }
h1 { margin: 0 auto 0 0; font-size: 1.35rem; text-shadow: 0 1px 8px var(--night) }

.glass {
  background: rgb(21 19 46 / 0.88);
  border: 1px solid rgb(255 255 255 / 0.14);
  border-radius: 14px;
  box-shadow: 0 6px 24px rgb(10 8 30 / 0.35);
}

.caption { color: var(--dim); font-size: 0.7rem; letter-spacing: 0.08em; text-transform: uppercase }

.cards {
  position: absolute;
  top: calc(var(--edge) + 2.9rem);
  left: var(--edge);
  display: grid;
  gap: 0.5rem;
  width: 18.5rem;
}

.panel { display: grid; gap: 0.45rem; padding: 0.7rem 0.9rem; font-size: 0.9rem; line-height: 1.35 }
.panel p { margin: 0 }

dialog { background: #1c1a3c; color: var(--cream) }

.toasts { --toasts-inset: auto var(--edge) 8rem auto }
.toast { background: #1c1a3c; color: var(--cream) }
