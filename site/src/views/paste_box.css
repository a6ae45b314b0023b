.paste-box {
  display: flex;
  flex-direction: column;
  gap: 0.5rem;
  min-width: 0;
  padding: 1rem;
  border: 1px solid var(--border);
  border-radius: 12px;
  background: var(--card);
}

.paste-box.dropping { border-color: var(--primary) }
.paste-box p { margin: 0; font-size: 0.85rem }
h3 { margin: 0 }

.step {
  display: grid;
  place-items: center;
  width: 1.5rem;
  height: 1.5rem;
  border-radius: 50%;
  background: var(--primary);
  color: var(--primary-foreground);
  font-size: 0.8rem;
  font-weight: 600;
}

textarea {
  field-sizing: fixed;
  width: 100%;
  height: 7.5rem;
  font: 0.8rem/1.5 ui-monospace, monospace;
  white-space: pre;
}

.column-notes {
  padding: 0.5rem 0.75rem;
  border-radius: var(--radius);
  background: var(--odd-wash);
  overflow-wrap: anywhere;
}

.remarks {
  max-height: 9rem;
  margin: 0;
  padding: 0;
  overflow-y: auto;
  list-style: none;
  font-size: 0.85rem;
  overflow-wrap: anywhere;
}
