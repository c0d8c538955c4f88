.working { display: grid; grid-template-columns: minmax(0, 1fr); gap: 0.75rem; }

.stages { display: flex; flex-wrap: wrap; gap: 0.3rem 0; }

/* Each button is an arrow that points to the next stage. */
.stages button {
  flex: 1 0 5rem;
  border-radius: 0;
  outline-offset: -4px;
  clip-path: polygon(0 0, calc(100% - 9px) 0, 100% 50%, calc(100% - 9px) 100%, 0 100%, 9px 50%);
}

.stages button[aria-pressed="true"] { background: var(--primary); color: var(--primary-foreground); outline-color: currentColor; }
