.notepaper { position: relative; }

/* The two layers have to wrap at the same places, so all that affects their text is set for both. */
.marks, textarea {
  box-sizing: border-box;
  padding: 0.7rem 0.85rem;
  border: 1px solid transparent;
  font: 1rem/1.6 var(--font-heading);
  font-kerning: none;
  font-variant-ligatures: none;
  letter-spacing: normal;
  white-space: pre-wrap;
  overflow-wrap: break-word;
}

.marks { min-height: 10rem; color: transparent; }

textarea {
  position: absolute;
  inset: 0;
  width: 100%;
  height: 100%;
  max-height: none;
  border-color: var(--input);
  background: none;
  overflow: hidden;
  resize: none;
}

[data-ink] { padding: 0; border-radius: 3px; background: var(--ink); box-shadow: 0 0 0 1px var(--ink); color: inherit; }
[data-ink="temperature"] { --ink: var(--heat); }
[data-ink="pace"] { --ink: var(--pace); }
[data-ink="hold"] { --ink: var(--celadon); }
[data-ink="trouble"] { --ink: transparent; text-decoration: underline wavy var(--alarm); text-underline-offset: 3px; }

.inks { display: flex; flex-wrap: wrap; gap: 0.5rem; }
.inks span { padding-inline: 0.3rem; color: var(--foreground); }
