.sheet.no-program { place-content: center; justify-items: center; gap: 0.5rem; min-height: 22rem; text-align: center; }
.no-program :global(svg) { width: 2.5rem; height: 2.5rem; color: var(--primary-text); }
.no-program p { max-width: 28rem; }
.no-program .whole-run { display: block; margin-top: 0.75rem; color: var(--foreground); }

.shortfall { padding: 0.55rem 0.75rem; border-radius: 8px; background: var(--pace); font-size: 0.9rem; }
.report { margin: 0; padding: 0; }
