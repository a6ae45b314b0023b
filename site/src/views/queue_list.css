.tiers { overflow-y: auto }
.rest { padding: 0.5rem 0.75rem }
h3 { position: sticky; top: 0; padding: 0.75rem 0.75rem 0.35rem; background: var(--background) }

.queue-row {
  display: grid;
  grid-template-columns: minmax(0, 1fr);
  gap: 0;
  width: 100%;
  padding: 0.45rem 0.75rem;
  border: 1px solid transparent;
  border-radius: var(--radius);
  text-align: start;
}

.queue-row > * { overflow: hidden; text-overflow: ellipsis; white-space: nowrap }
.queue-row:hover { background: var(--card) }
.queue-row[aria-current=true] { border-color: var(--primary); background: var(--card) }
.queue-row b { font-weight: 600 }
.queue-row small { color: var(--muted-foreground) }
.queue-row .odd { color: var(--odd) }

/* Two logins may differ only at the end, so they're never cut short. */
.queue-row .login { color: inherit; white-space: normal; overflow-wrap: anywhere }
