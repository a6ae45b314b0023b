.lineups { display: flex; flex-wrap: wrap; gap: 1.25rem 3.5rem }
.lineups:not(:has(figure)) { display: none }
figure, p { margin: 0 }
figcaption { color: var(--foreground); font-size: 1rem }
ul { display: flex; flex-wrap: wrap; gap: 0.75rem 0.4rem; margin: 0.9rem 0 0; padding: 0; list-style: none }

li {
  --ring-color: var(--keep);
  position: relative;
  display: grid;
  gap: 0.4rem;
  justify-items: center;
  width: clamp(3.2rem, 10vw, 3.6rem);
  margin: 0;
  color: var(--muted-foreground);
}

small { max-width: 100%; overflow: hidden; text-overflow: ellipsis; white-space: nowrap }
.face { width: 2.75rem; height: 2.75rem; font-size: 0.9rem }
.has { color: var(--foreground) }
.has .face { outline: 2px solid var(--ring-color); outline-offset: 2px }
li:not(.has) .face { border: 1px dashed var(--input); background: none; color: inherit }
.more { place-content: center; height: 2.75rem }

/* A line sets the holder apart, since they're not one of the peers who are counted. */
.subject { --ring-color: var(--foreground); margin-inline-end: 1.2rem; font-weight: 600 }
.subject::after { content: ""; position: absolute; inset: 0 -0.8rem 0 auto; border-left: 1px solid var(--border) }

.mark {
  position: absolute;
  top: -0.35rem;
  right: -0.05rem;
  display: grid;
  place-items: center;
  width: 1.15rem;
  height: 1.15rem;
  border-radius: 50%;
  background: var(--ring-color);
  color: var(--card);
}

.mark :global(svg) { width: 0.75rem; height: 0.75rem; stroke-width: 3 }
