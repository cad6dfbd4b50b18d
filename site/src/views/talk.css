.talk { width: min(35rem, 100vw - 1.5rem) }
h2 { margin: 0 0 0.75rem; font-size: 1.6rem }
p { margin: 0.75rem 0 }
.plea { font: italic 1.1rem / 1.45 var(--font-heading) }

dl { display: grid; grid-template-columns: 1fr 1fr; gap: 0.6rem; margin: 1rem 0 }
dl div { display: block; padding: 0.6rem 0.8rem; border-radius: 10px; background: rgb(255 255 255 / 0.06) }
dd { margin: 0; font-size: 0.9rem }
dd b { display: block; font-size: 1.7rem; line-height: 1.2 }
.watch b { color: var(--watch) }
.town b { color: var(--town) }
#best { color: var(--watch) }

/* These keep a number on the same line as its unit. */
#checked { text-wrap: balance }
#unbeatable { display: inline-block }

footer { display: flex; flex-wrap: wrap; justify-content: end; gap: 0.5rem; margin-top: 1rem }

/* On a phone it's set closer, so that her best and all the buttons show with the rest. */
@media (max-width: 380px), (max-width: 559px) and (max-height: 700px), (max-height: 560px) {
  .talk { padding: 0.75rem 0.9rem; font-size: 0.8rem; line-height: 1.35 }
  h2 { margin: 0; font-size: 1.2rem }
  p, dl { margin: 0.35rem 0 }
  .plea { font-size: 0.9rem; line-height: 1.3 }
  dl div { padding: 0.3rem 0.6rem }
  dd { font-size: 0.8rem }
  dd b { font-size: 1.2rem }
  footer { margin-top: 0.5rem }
}

@container sideways (width) {
  .talk { width: min(44rem, 100vw - 1.5rem); max-height: calc(100dvh - 0.5rem); padding-block: 0.5rem }
  .talk > .caption { float: right; line-height: 1.5rem }
  dd b { display: inline }
}
