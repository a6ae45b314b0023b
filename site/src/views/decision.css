.decision { display: flex; flex-wrap: wrap; gap: 0.6rem; align-items: center }
.decision > input { flex: 100 1 17rem; width: auto; min-height: 2.75rem }
.decision > button { flex: 1 1 auto; min-height: 2.75rem; font-weight: 600 }
.keep { border-color: var(--keep); background: var(--keep); color: var(--card) }
.remove { border-color: var(--remove); background: var(--remove); color: var(--card) }
:is(.keep, .remove):enabled:hover { filter: brightness(1.1) }
.decision > p { display: flex; flex-basis: 100%; gap: 0.5rem; align-items: center; margin: 0; color: var(--muted-foreground) }

/* Five names are a lot for a phone, where this stays over the card. */
.remaining { font-size: 0.8rem; line-height: 1.35 }
