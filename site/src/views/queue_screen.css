.desk {
  display: grid;
  grid-template-columns: minmax(0, 1fr);
  gap: 1.5rem 2rem;
  align-items: start;
  width: 100%;
  max-width: 73.5rem;
  margin: 0 auto;
  padding: 1rem;
  outline: none;
  scroll-margin-top: var(--look-bars);

  /* On a phone, the card's buttons stay above the bar at the bottom. The top bar is the 52px. */
  --below-card: calc(var(--look-bars) - 52px);
}

aside { display: flex; flex-direction: column; gap: 0.5rem }
h2 { margin: 0 }

@media (min-width: 56rem) {
  .desk { grid-template-columns: 20rem minmax(0, 1fr); padding: 1.25rem }
  aside { order: -1; height: calc(100dvh - var(--look-bars) - 2.5rem) }

  /* Cards are one height, so that the buttons stay under the pointer from one to the next. */
  .open-account { display: grid; min-height: min(41.5rem, 100dvh - var(--look-bars) - 5.5rem) }
}


.under-card { min-height: 2.25rem; margin-top: 0.6rem; padding-inline: 0.5rem; font-size: 0.85rem }
.keys { --gap: 0.9rem }
