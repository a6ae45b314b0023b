.progress { display: grid; gap: 0.35rem }
.bar { display: flex; height: 0.5rem; overflow: hidden; border-radius: 1rem; background: var(--border) }
.bar span { transition: flex-grow 0.3s }
.kept { background: var(--keep) }
.removed { background: var(--remove) }
