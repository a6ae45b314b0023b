.setup { display: grid; grid-template-columns: minmax(0, 1fr); gap: 1.25rem; max-width: 72rem; margin: 0 auto; padding: 1rem 1.25rem 3rem }

.hero {
  display: grid;
  grid-template-columns: repeat(auto-fit, minmax(min(24rem, 100%), 1fr));
  gap: 2rem 4rem;
  align-items: center;
  padding: 1.5rem 0 2rem;
}

h1 { font-size: clamp(2.2rem, 5vw, 3.3rem); line-height: 1.05 }
.lede { font-size: 1.1rem; color: var(--muted-foreground) }
.boxes { display: grid; grid-template-columns: repeat(auto-fit, minmax(min(26rem, 100%), 1fr)); gap: 1rem }

.start {
  display: grid;
  grid-template-columns: repeat(auto-fit, minmax(14rem, 1fr));
  gap: 0.75rem 1rem;
  align-items: end;
  max-width: none;
}

.start button { align-self: end; width: 100% }
.hero :global(button) { min-height: 2.75rem; padding-inline: 1.1rem; font-size: 1rem }
.start p { grid-column: 1 / -1; margin: 0; text-align: end }
