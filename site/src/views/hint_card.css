b { color: var(--watch) }
button { justify-self: start }
.muted { color: var(--dim) }
.with-touch { display: none }

@media (hover: none) {
  .with-keys { display: none }
  .with-touch { display: block }
}
