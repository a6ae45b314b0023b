.requests { display: grid; grid-template-columns: repeat(auto-fill, minmax(min(26rem, 100%), 1fr)); gap: 1.25rem; align-items: start }
.request { border: 1px solid var(--border); border-radius: 12px; background: var(--card) }
.request header { margin: 0; padding: 0.9rem 1.25rem; border-bottom: 1px solid var(--border) }
.letter { margin: 0; padding: 1.25rem; white-space: pre-wrap; overflow-wrap: anywhere }
h2 { margin: 0 }
