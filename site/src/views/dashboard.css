.dashboard {
  grid-area: dashboard;
  justify-self: center;
  display: grid;
  grid-template-columns: 8.5rem 1fr 8.5rem;
  align-items: center;
  gap: 0.25rem 1.25rem;
  width: min(46rem, 100%);
  padding: 0.7rem 1.1rem;
  font-variant-numeric: tabular-nums;
  white-space: nowrap;
  user-select: none;
}

.time { display: grid; line-height: 1.3 }
.time b { font-size: 1.45rem; font-weight: 600 }
.time small { color: var(--dim) }
.watch b { color: var(--watch) }
.town { text-align: right }
.town b { color: var(--town) }

.speed { display: grid; grid-template-columns: 1fr auto 1fr; align-items: center; gap: 0.35rem }
.speed p { display: grid; margin: 0; text-align: center; line-height: 1.1 }
.speed b { font-size: 1.9rem; font-weight: 650 }
.speed button { justify-self: start }
.speed p + button { justify-self: end }
.speed input { grid-column: 1 / -1; width: 100%; margin: 0; touch-action: none }

@media (max-width: 700px) {
  .dashboard { grid-template-columns: 1fr 1fr; padding: 0.6rem 0.8rem }
  .speed { grid-column: 1 / -1; grid-row: 2 }
  .time b { font-size: 1.15rem }
}

/* On a phone that's held sideways, it's one low row. */
@container sideways (width) {
  .dashboard { grid-template-columns: 7.5rem 1fr 7.5rem; column-gap: 0.5rem; padding: 0.25rem 0.8rem }
  .time { line-height: 1.15 }
  .time b { font-size: 1.15rem }
  .speed { grid-column: auto; grid-row: auto; row-gap: 0 }
  .speed b { font-size: 1.15rem }
}

/* Where room is short, a pause leaves out the controls that she can't use. */
@media (max-width: 1199px), (max-height: 700px) {
  .dashboard.held { grid-template-columns: 1fr auto 1fr; column-gap: 0.4rem; padding: 0.25rem 0.6rem }
  .held .speed { grid-area: auto; display: block }
  .held .speed :is(button, input) { display: none }
  .held .time { line-height: 1.15 }
  .held :is(.time, .speed) b { font-size: 1.1rem }
  .held :is(.caption, small) { font-size: 0.7rem; letter-spacing: 0; text-transform: none }
}

/* Held sideways, it then stands beside the map. */
@container sideways (width) {
  .dashboard.held { grid-template-columns: 5.75rem; row-gap: 0.4rem; text-align: right }
  .held .speed p { text-align: right }
}
