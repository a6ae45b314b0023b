.batch { flex: none }
.keep-again { width: 52rem; max-width: calc(100vw - 1.5rem) }
.repeats { max-height: 50dvh; overflow-wrap: anywhere }
