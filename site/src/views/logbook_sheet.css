.logbook {
  width: min(66rem, 100vw - 1.5rem);
  max-width: none;
  height: min(52rem, 100dvh - 1.5rem);
  max-height: none;
}

header { display: flex; align-items: center; justify-content: space-between; margin-bottom: 0.25rem }
h2 { margin: 0; font-size: 1.6rem }
footer { margin-top: 1.5rem; text-align: right }

.pages {
  display: grid;
  grid-template-columns: repeat(auto-fill, minmax(min(17rem, 100%), 1fr));
  gap: 1.75rem 1.25rem;
  margin-top: 1rem;
}

article { display: grid; align-content: start; justify-items: start; gap: 0.3rem }
h3 { margin: 0.3rem 0 0; font: 700 1.15rem var(--font-heading) }
p { margin: 0; font-size: 0.9rem; line-height: 1.45 }
small { color: var(--watch) }
.hint, .preface { color: var(--dim) }
.preface { grid-column: 1 / -1; margin-bottom: -0.75rem }

.frame { display: grid; place-content: center; width: 100%; aspect-ratio: 16 / 9; border-radius: 10px; text-align: center }
.blank { border: 1.5px dashed rgb(255 255 255 / 0.2); color: var(--dim); font-size: 0.85rem }
.poster { border: 3px solid #e0a63c; background: #0b0a1c; color: #70ff40; font-size: 2rem; font-weight: 700; line-height: 1.15 }

@media (max-width: 700px) { .blank { aspect-ratio: 5 } }
