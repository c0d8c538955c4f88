.programs { display: grid; grid-template-columns: minmax(0, 1fr); gap: 1rem; }
.segments { font-variant-numeric: tabular-nums; }
.speed, .protected, .lock-icon { display: inline-flex; align-items: center; gap: 0.35rem; vertical-align: top; }
.speed :global(svg) { color: var(--primary-text); }
.speed.falls :global(svg) { color: light-dark(#2f6f9f, #86bde6); }

.protected {
  padding: 0.05rem 0.55rem;
  border-radius: 1rem;
  background: var(--celadon);
  color: var(--celadon-ink);
  font-weight: 600;
}

/* The columns line up from one program's table to the next. */
@media (min-width: 36rem) {
  .spread :global(table) { table-layout: fixed; }
}

@media (max-width: 36rem) {
  .segments :global(:is(td, th)) { padding-inline: 0.2rem; font-size: 0.78rem; }
  .segments :global(:is(th, .wrap)) { min-width: 0; white-space: normal; }
  .speed, .protected { gap: 0.15rem; }
  .protected { padding-inline: 0.3rem; }
}
