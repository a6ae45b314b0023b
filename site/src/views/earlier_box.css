.earlier-box {
  display: flex;
  flex-wrap: wrap;
  grid-column: 1 / -1;
  gap: 0.5rem 1rem;
  align-items: center;
  padding: 1rem;
  border: 1px solid var(--border);
  border-radius: 12px;
  background: var(--card);
}

.earlier-box.dropping { border-color: var(--primary) }
.earlier-box div { flex: 1 1 18rem; min-width: 0; overflow-wrap: anywhere }
h3 { margin: 0 }
p { max-width: none; margin: 0.25rem 0 0; font-size: 0.85rem }
