h2 { margin: 0; font-size: 1.1rem }
.arrived { color: #7dffc8 }
.arrived strong { color: var(--watch); white-space: nowrap }
.late_by_watch, .late_in_town { color: #ffa6a6 }

.watch, .town {
  position: relative;
  display: flex;
  justify-content: space-between;
  padding-bottom: 0.15rem;
  border-bottom: 4px solid rgb(255 255 255 / 0.14);
  font-variant-numeric: tabular-nums;
}

.watch { color: var(--watch) }
.town { color: var(--town) }
i { position: absolute; top: 100%; left: 0; height: 4px; background: currentColor }

footer { display: flex; flex-wrap: wrap; justify-content: end; gap: 0.4rem }

/* The page's pale keys would be lost on this button's gold. */
button.primary kbd {
  padding: 0 0.45em;
  border: none;
  background: var(--night);
  color: var(--cream);
  font: 700 1em / 1.4 var(--font-sans);
  box-shadow: none;
}

@media (hover: none) { kbd { display: none } }

/* On a phone, a pause has no room for buttons that she can't use. */
@container small (width) { footer:has(:disabled) { display: none } }
