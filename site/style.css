@import "stet/look";

@palette { color: #b4481f; gray: warm }

:root {
  --radius: 8px;
  --font-heading: "Iowan Old Style", "Palatino Linotype", Palatino, Charter, Georgia, serif;
  --clay: light-dark(#f4eee5, #171311);
  --sheet: light-dark(#fffdf9, #211c19);
  --heat: light-dark(#fbdcc5, #66341a);
  --pace: light-dark(#f3e8b0, #544816);
  --celadon: light-dark(#cdeae2, #1b4a43);
  --celadon-ink: light-dark(#14594e, #9fe3d4);
  --alarm: light-dark(#b3261e, #ff9c92);
}

body { background: var(--clay); }

h2, h3 { margin: 0; font-family: var(--font-heading); letter-spacing: 0; }
h2 { font-size: 1.35rem; }
h3 { font-size: 1.15rem; }

p { margin: 0; }

.sheet {
  display: grid;
  grid-template-columns: minmax(0, 1fr);
  gap: 0.85rem;
  padding: 1.1rem clamp(0.75rem, 3vw, 1.25rem) 1.25rem;
  border: 1px solid var(--border);
  border-radius: 14px;
  background: var(--sheet);
}

.sheet tr { --row-background: var(--sheet); }
.sheet th { background: var(--sheet); }

.title-bar {
  display: flex;
  flex-wrap: wrap;
  align-items: center;
  justify-content: space-between;
  gap: 0.5rem 1rem;
}

.hint { color: var(--muted-foreground); font-size: 0.85rem; }

/* A printout has only the open report, to take to the kiln. */
@media print {
  :root { color-scheme: light; }
  body { background: none; font-size: 10pt; }
  .screen-only { display: none !important; }
  .sheet { padding: 0; border: none; background: none; }
}
