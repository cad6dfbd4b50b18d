.talk { width: min(32rem, 100vw - 1.5rem) }
h2 { margin: 0 0 0.75rem; font-size: 1.6rem }
p { margin: 0.75rem 0 }
.plea { font: italic 1.1rem / 1.45 var(--font-heading) }

dl { display: grid; grid-template-columns: 1fr 1fr; gap: 0.6rem; margin: 1rem 0 }
dl div { display: block; padding: 0.6rem 0.8rem; border-radius: 10px; background: rgb(255 255 255 / 0.06) }
dd { margin: 0; font-size: 0.9rem }
dd b { display: block; font-size: 1.7rem; line-height: 1.2 }
.watch b { color: var(--watch) }
.town b { color: var(--town) }
#best { color: var(--watch); font-weight: 600 }

footer { display: flex; flex-wrap: wrap; justify-content: end; gap: 0.5rem; margin-top: 1rem }
