.sign-off {
  display: flex;
  flex-wrap: wrap;
  gap: 1rem 3rem;
  align-items: center;
  padding: 1.25rem 1.5rem;
  border: 1px dashed var(--input);
  border-radius: 12px;
  background: var(--card);
}

.signed { border: 4px double var(--keep) }
.statement { flex: 3 1 22rem; max-width: none; margin: 0; font: 1.2rem/1.45 var(--font-heading) }
.signature { display: grid; flex: 1 1 15rem; gap: 0.5rem; text-align: center }
small { padding-top: 0.35rem; border-top: 1px solid var(--input); color: var(--muted-foreground) }
.autograph { color: var(--keep); font: italic 2.1rem/1 "Snell Roundhand", "Segoe Script", var(--font-heading); rotate: -3deg }
