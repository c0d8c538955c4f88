.remarks { display: grid; gap: 0.35rem; margin: 0; padding: 0; list-style: none; font-size: 0.85rem; }
.remarks li { margin: 0; padding: 0.35rem 0.6rem; border-radius: 6px; background: var(--clay); }
.remarks [data-severity="doubt"] { background: var(--pace); }
.remarks [data-severity="mistake"] { background: color-mix(in srgb, var(--alarm) 12%, transparent); color: var(--alarm); }
.remarks b { overflow-wrap: anywhere; }

.holds { display: grid; gap: 0.25rem; }
.locks { display: flex; flex-wrap: wrap; gap: 0.4rem; margin-top: 0.35rem; }
.lock { border: 1px dashed var(--input); border-radius: 2rem; background: none; box-shadow: none; }

.lock[aria-pressed="true"] {
  border: 1px solid transparent;
  background: var(--celadon);
  color: var(--celadon-ink);
}
