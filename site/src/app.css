.page {
  display: grid;
  grid-template-columns: minmax(0, 1fr);
  gap: 1.1rem;
  max-width: 94rem;
  margin-inline: auto;
  padding: 1.1rem clamp(0.6rem, 2vw, 1.75rem) 2rem;
}

.masthead { display: flex; align-items: center; gap: 0.9rem; }
.masthead h1 { font-size: clamp(1.25rem, 4vw, 1.65rem); }

/* The shape is a kiln's arch. */
.flame {
  display: grid;
  flex: none;
  place-items: center;
  width: 3rem;
  height: 3.2rem;
  border-radius: 1.5rem 1.5rem 5px 5px;
  background: #2b1c15;
  color: #ffab52;
  font-size: 1.5rem;
}

main, .column {
  display: grid;
  grid-template-columns: minmax(0, 1fr);
  align-items: start;
  gap: 1rem;
}

@media screen and (min-width: 68rem) {
  main { grid-template-columns: clamp(24rem, 33%, 29rem) minmax(0, 1fr); }
}
