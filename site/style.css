@import "stet/look";

@palette { color: #17635a; gray: warm }

:root {
  --radius: 8px;
  --font-size: 0.94rem;
  --font-heading: "Iowan Old Style", "Palatino Linotype", Charter, Georgia, serif;
  --background: light-dark(#f7f4ed, #151412);

  /* Orange always means that something is odd, green that it's kept, and red that it's removed. */
  --odd: light-dark(#b4500b, #f5a35c);
  --odd-wash: light-dark(#fdf0df, #35240f);
  --keep: light-dark(#1d7568, #5cc4b3);
  --remove: light-dark(#b3283a, #f4808d);
  --passed: light-dark(#5b55b8, #aaa5f5);
}

.eyebrow {
  display: flex;
  gap: 0.5em;
  align-items: center;
  margin: 0;
  color: var(--muted-foreground);
  font: 600 0.72rem/1.4 var(--font-sans);
  letter-spacing: 0.08em;
  text-transform: uppercase;
}
