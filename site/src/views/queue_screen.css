.desk {
  display: grid;
  grid-template-columns: minmax(0, 1fr);
  gap: 1.5rem 2rem;
  align-items: start;
  width: 100%;
  max-width: 78rem;
  margin: 0 auto;
  padding: 1rem;
}

aside { display: flex; flex-direction: column; gap: 0.5rem }
h2 { margin: 0 }
.rest { padding: 0.5rem 0.75rem }
h3 { position: sticky; top: 0; padding: 0.75rem 0.75rem 0.35rem; background: var(--paper) }

@media (min-width: 56rem) {
  .desk { grid-template-columns: 20rem minmax(0, 1fr); padding: 1.25rem }
  aside { order: -1; height: calc(100dvh - var(--look-bars) - 2.5rem) }
  .tiers { overflow-y: auto }

  /* Cards are one height, so that the buttons stay under the pointer from one to the next. */
  .open-account { display: grid; min-height: min(39rem, 100dvh - var(--look-bars) - 2.5rem) }
}

.queue-row {
  display: grid;
  grid-template-columns: minmax(0, 1fr);
  gap: 0;
  width: 100%;
  padding: 0.45rem 0.75rem;
  border: 1px solid transparent;
  border-radius: var(--radius);
  text-align: start;
}

.queue-row > * { overflow: hidden; text-overflow: ellipsis; white-space: nowrap }
.queue-row:hover { background: var(--card) }
.queue-row[aria-current=true] { border-color: var(--primary); background: var(--card) }
.queue-row b { font-weight: 600 }
.queue-row small { color: var(--muted-foreground) }
.queue-row .odd { color: var(--odd) }
