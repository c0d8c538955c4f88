.findings {
  display: grid;
  grid-template-columns: repeat(auto-fit, minmax(min(17rem, 100%), 1fr));
  gap: 1rem 1.25rem;
  margin-top: 1.1rem;
}

ul { display: grid; gap: 0.45rem; margin: 0.5rem 0 0; padding: 0; list-style: none; font-size: 0.9rem; }
li { margin: 0; padding: 0.55rem 0.75rem; border-radius: 8px; background: var(--clay); }
li.risky { background: var(--pace); }
li.clear { color: var(--muted-foreground); }
