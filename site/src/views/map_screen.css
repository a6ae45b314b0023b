.map { max-height: max(20rem, 100dvh - 16rem) }
.map :global(:is(td, th):nth-child(n + 3)) { text-align: center }
.map :global(th:nth-child(n + 3) > *) { justify-content: center }
.map :global(td) { height: auto; padding-block: 0.2rem }

.mark {
  display: inline-grid;
  place-content: center;
  width: 1.3rem;
  height: 1.3rem;
  min-height: 0;
  padding: 0;
  border-radius: 50%;
  background: light-dark(#c3bdb0, #5c574f);
  color: var(--card);
  font-size: 0.8rem;
  font-weight: 700;
  vertical-align: middle;
}

button.mark { transition: scale 0.1s }
button.mark:hover { scale: 1.25 }
.admin { border-radius: 4px }

/* Each color has a sign too, and a verdict's rules come last so that they win. */
.tier-out_of_place { background: light-dark(#e07b14, var(--odd)) }
.tier-out_of_place::after { content: "!" }
.tier-worth_a_look { border: 1.5px solid; background: var(--odd-wash); color: var(--odd) }
.tier-worth_a_look::after { content: "?" }
.verdict-keep { border: 0; background: var(--keep); color: var(--card) }
.verdict-keep::after { content: "✓" }
.verdict-remove { border: 0; background: var(--remove); color: var(--card) }
.verdict-remove::after { content: "✕" }

.legend { gap: 0.4rem 1rem; padding: 0; list-style: none; font-size: 0.85rem }
.legend li { display: flex; gap: 0.35rem; align-items: center; margin: 0 }
