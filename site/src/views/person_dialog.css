.candidate { display: grid; grid-template-columns: auto 1fr auto; gap: 0.6rem; align-items: center; width: 100%; padding-block: 0.2rem }
b { font-weight: 500 }
.stack :global([role=listbox]) { max-height: 17rem; overflow-y: auto }
