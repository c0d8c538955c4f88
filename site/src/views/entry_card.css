.entry-card { display: grid; grid-template-columns: minmax(0, 1fr); gap: 0.75rem; container-type: inline-size; }
.opening { display: grid; grid-template-columns: 1fr calc((100% - 2.8rem) / 3); align-items: center; gap: 1rem; break-inside: avoid; break-after: avoid; }
.opening + ol { margin-top: 0.75rem; }

/* A printer may leave out backgrounds, so it's the border that has to stand out. */
.hand-over {
  display: grid;
  gap: 0.25rem;
  margin-block: 0.4rem;
  padding: 0.7rem 1rem;
  border: 4px solid var(--primary);
  border-radius: 10px;
  background: var(--heat);
  break-inside: avoid;
}

.hand-over b { font-size: 1.1em; white-space: nowrap; }
.hand-over h3, .linking { display: flex; align-items: center; gap: 0.5rem; }
.linking { margin-block: 0.4rem; padding: 0.6rem 1rem; border: 1px dashed var(--input); border-radius: 10px; font-weight: 600; }

ol { display: grid; gap: 0.4rem; margin: 0; padding: 0; list-style: none; }
li { display: grid; grid-template-columns: 1.6rem repeat(3, minmax(0, 1fr)); gap: 0.4rem; margin: 0; break-inside: avoid; }
.count { align-self: center; color: var(--primary-text); font: 700 1.25rem var(--font-heading); }

.entry {
  display: grid;
  grid-template-columns: 1fr auto;
  align-items: center;
  align-content: start;
  padding: 0.3rem 0.6rem;
  border: 1px solid var(--border);
  border-radius: 8px;
  line-height: 1.25;
}

.entry.protected { border-color: var(--celadon); background: var(--celadon); }
.prompt { font: 0.75rem ui-monospace, monospace; opacity: 0.75; }
.value { grid-row: 2; font: 700 1.2rem ui-monospace, monospace; }
.keys { display: flex; flex-wrap: wrap; gap: 0.15em; }
.entry .keys { grid-area: 1 / 2 / 3; }

kbd {
  min-width: 1.7em;
  height: auto;
  padding: 0.1em 0.35em;
  border: 1px solid var(--input);
  border-bottom-width: 2px;
  border-radius: 0.35em;
  background: var(--sheet);
  color: var(--foreground);
  font-size: 0.8em;
  text-align: center;
}

@container (max-width: 40rem) {
  .entry { padding-inline: 0.4rem; }
  .entry .keys { grid-area: 3 / 1; font-size: 0.8rem; }
}
