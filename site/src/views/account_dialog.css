.account-dialog { width: 52rem; max-width: calc(100vw - 1.5rem); padding: 0; border: 0; border-radius: 14px }
.account-dialog :global(article) { margin: 0 }
.account-dialog :global(h1) { padding-inline-end: 1.5rem }
.close { position: absolute; top: 0.6rem; right: 0.6rem }
