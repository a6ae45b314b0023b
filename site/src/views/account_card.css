.account-card {
  --inset: clamp(1rem, 3vw, 1.75rem);
  display: flex;
  flex-direction: column;
  gap: 1.5rem;
  min-width: 0;
  padding: var(--inset) var(--inset) 0;
  border: 1px solid var(--border);
  border-radius: 14px;
  background: var(--card);
  box-shadow: 0 12px 32px -20px rgb(60 45 20 / 0.35);
  overflow-wrap: anywhere;
}

header { display: flex; gap: 1rem; align-items: center; margin: 0 }
header p { margin: 0.35rem 0 0 }
h1 { margin: 0; font-size: clamp(1.3rem, 2.6vw, 1.9rem) }
em { color: var(--primary-text); font-style: normal }
.account-card > :global(.lineups) { margin: 0 }
.portrait { flex: none; width: 3.5rem; height: 3.5rem; font-size: 1.2rem }

.reasons {
  display: grid;
  grid-template-columns: max-content 1fr;
  gap: 0.4rem 1.25rem;
  margin: 0;
  padding: 0.9rem 1.1rem;
  border-radius: var(--radius);
  background: var(--odd-wash);
}

dt { color: var(--odd); font-size: inherit; font-weight: 600 }
dd { margin: 0 }
.calm { background: var(--muted) }
.calm dt { color: var(--keep) }

.earlier { display: flex; gap: 0.6rem; max-width: none; margin: -0.5rem 0; padding-inline: 1.1rem }
.earlier :global(svg) { flex: none; margin-top: 0.2em; color: var(--muted-foreground) }

footer {
  position: sticky;
  bottom: var(--below-card, 0);
  margin: auto calc(-1 * var(--inset)) 0;
  padding: 1rem var(--inset);
  border-top: 1px solid var(--border);
  border-radius: 0 0 14px 14px;
  background: var(--card);
}

/* Two accounts in a row can look alike, so each one is seen to arrive. */
@media (prefers-reduced-motion: no-preference) {
  header, .reasons { animation: arrive 0.2s ease-out }
}

@keyframes arrive {
  from { opacity: 0.2; translate: 0.75rem 0 }
}

@media (max-width: 36rem) {
  .reasons { grid-template-columns: 1fr; gap: 0 }
  .portrait { display: none }
  dd + dt { margin-top: 0.5rem }
}
