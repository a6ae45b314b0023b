.batch { flex: none }
.keep-again { width: 52rem; max-width: calc(100vw - 1.5rem) }
.listed { max-height: 50dvh; overflow-wrap: anywhere }
