.strangers { max-height: 45dvh; margin: 0; padding: 0; overflow-y: auto; list-style: none }
li { margin: 0; border-top: 1px solid var(--border) }
label { display: flex; gap: 0.75rem; align-items: center; padding: 0.6rem 0.25rem; overflow-wrap: anywhere }
small { display: block }
.new-notices { max-height: 6rem; overflow-y: auto; color: var(--odd); overflow-wrap: anywhere }
.new-notices p { margin: 0 }
