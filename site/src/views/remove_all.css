/* This has a line of its own, so that Keep and Remove are in the same place on every card. */
.offer { display: flex; flex-basis: 100%; gap: 0.6rem; align-items: center; justify-content: space-between; font-size: 0.85rem }
.offer > button { flex: none }
.offer > button:enabled { color: var(--remove) }
.remove-all { width: 32rem; max-width: calc(100vw - 1.5rem); overflow-wrap: anywhere }
.going { max-height: 50dvh }
