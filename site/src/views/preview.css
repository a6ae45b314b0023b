/* The first shadows are the edges of more cards, waiting behind this one. */
.preview {
  display: grid;
  gap: 1.1rem;
  padding: 1.5rem;
  border: 1px solid var(--border);
  border-radius: 14px;
  background: var(--card);
  box-shadow:
    0 19px 0 -10px var(--card), 0 19px 0 -9px var(--border),
    0 38px 0 -20px var(--card), 0 38px 0 -19px var(--border),
    0 40px 40px -24px rgb(60 45 20 / 0.3);
}

h2 { font: 700 1.5rem/1.2 var(--font-heading) }
p { color: var(--odd); font-weight: 600 }
