.timeline {
  grid-area: timeline;
  justify-self: center;
  align-self: end;
  display: flex;
  flex-wrap: wrap;
  align-items: center;
  gap: 0.3rem 0.75rem;
  width: min(46rem, 100%);
  padding: 0.45rem 0.7rem;
  font-variant-numeric: tabular-nums;
  white-space: nowrap;
  user-select: none;

  /* Quick taps on a step button mustn't zoom the page. */
  touch-action: manipulation;
}

.scrubber { flex: 9 1 13rem; display: grid; grid-template-columns: auto minmax(0, 1fr) auto; align-items: center; gap: 0.4rem }

.track { position: relative; display: grid; grid-template-columns: auto auto; justify-content: space-between; padding-top: 1.35rem }
.track input { position: absolute; inset: -0.25rem 0 auto; width: 100%; height: 1.75rem; min-height: 0; margin: 0; touch-action: none }
.track small { color: var(--dim); font-size: 0.68rem; line-height: 1 }

.options { flex: 1 1 auto; display: flex; align-items: center; justify-content: space-between; gap: 0.5rem }
.options label { display: flex; align-items: center; gap: 0.35rem; min-height: 1.75rem; font-size: 0.8rem }
.options input { margin: 0 }

/* The thumb's middle stays half a thumb inside the track. */
.track i {
  position: absolute;
  top: -0.15rem;
  left: calc(10px + var(--along) * (100% - 20px) - 4px);
  border: 4px solid transparent;
  border-top: 7px solid #7dffc8;
  pointer-events: none;
}

.marks { flex: 1 0 100%; display: flex; gap: 0.3rem; min-width: 0; overflow-x: auto; scrollbar-width: thin }
.marks button { flex: none; color: #7dffc8; outline-offset: -2px }
.marks button[aria-current=true] { background: #7dffc8; color: var(--night) }

.fold { display: none }
.options .fold[aria-expanded=true] { background: rgb(255 255 255 / 0.28) }

@container small (width) {
  .timeline { width: 100%; row-gap: 0.25rem; padding: 0.3rem 0.4rem }
  .fold { display: inline-flex }
  .marks { scrollbar-width: none }
}
