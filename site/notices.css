/* There are two kinds of notice: news of finds, in .toasts, and the warning that the logbook isn't
   being saved, #unsaved. Neither may cover a control, so they're held to the room that these leave. */
.cards { anchor-name: --cards }
#unsaved { anchor-name: --unsaved }
.map { anchor-name: --map }
.dashboard { anchor-name: --dashboard }

/* The warning is one of the cards, which may then have to be scrolled. */
.cards:has(#unsaved) { overflow-y: auto; border-radius: 14px }

/* News floats between the map and the dashboard. */
.toasts {
  --above-dashboard: calc(anchor(--dashboard top) + 0.75rem);
  --toasts-inset: anchor(--map bottom) var(--edge) var(--above-dashboard) auto;
  container: news / size;
  height: auto;
  align-content: end;
  overflow-y: clip;
  pointer-events: none;
}

.toast { background: #1c1a3c; color: var(--cream); pointer-events: auto }

/* The latest comes first. Each takes two lines, or up to six where it's narrow. */
@container news (height < 12rem) { .toast:nth-child(n + 3) { display: none } }
@container news (height < 8rem) { .toast:nth-child(n + 2) { display: none } }
@container news (height < 4rem) or ((height < 7.5rem) and (width < 17rem)) { .toast { display: none } }

/* News of a find can wait in the logbook, and shouldn't cover the buttons of a dialog or a pause. */
.hushed .toast[data-kind=success] { display: none }

/* There's only room for the latest news, and the cards may reach lower than the map. */
@container small (width) {
  .toasts { --toasts-inset: max(anchor(--cards bottom), anchor(--map bottom)) var(--edge) var(--above-dashboard) auto }
  .toast { padding-block: 0.3rem; font-size: 0.8rem }
  .toast:nth-child(n + 2) { display: none }
}

/* Notices go between the cards and the map, since there's no room under either. They keep right of
   the middle, where the tower's tag and the pin are. */
@container sideways (width) {
  .toasts, #unsaved {
    --beside-cards: max(anchor(--cards right) + 0.35rem, 50% + 2rem, anchor(--map left) - 21rem);
    --beside-map: calc(anchor(--map left) + 0.35rem);
  }

  @supports (anchor-name: --map) {
    #unsaved { position: absolute; inset: anchor(--map top) var(--beside-map) auto var(--beside-cards) }
  }

  .toasts {
    --toasts-inset: anchor(--unsaved bottom, anchor(--map top)) var(--beside-map) var(--above-dashboard) var(--beside-cards);
    width: auto;
  }

  /* A pause puts the dashboard in that very place, so the warning waits until she walks on. */
  .paused #unsaved { display: none }
}
