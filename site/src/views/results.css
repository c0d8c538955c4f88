.sheet.no-program { place-content: center; justify-items: center; gap: 0.5rem; min-height: 22rem; text-align: center; }
.no-program :global(svg) { width: 2.5rem; height: 2.5rem; color: var(--primary-text); }
.no-program p { max-width: 28rem; }

.report { margin: 0; padding: 0; }
