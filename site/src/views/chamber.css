.chamber {
  --chamber: #1d1411;
  --predicted: #fff1d6;
  --asked: #c4b2a5;
  --lagging: #ff6f9c;
  --protected: #7fe8d2;
  --join: #9cccf5;

  display: grid;
  grid-template-columns: minmax(0, 1fr);
  gap: 0.6rem;
  padding: 1.1rem clamp(0.75rem, 3vw, 1.25rem) 1rem;
  border: 1px solid #3a2a23;
  border-radius: 14px;
  background: var(--chamber);
  color: var(--predicted);
}

.figures { display: flex; flex-wrap: wrap; gap: 0.5rem 1.9rem; margin: 0; }
dt { color: var(--asked); font-size: 0.8rem; }
dd { margin: 0; font: 1.45rem/1.2 var(--font-heading); }

.legend { display: flex; flex-wrap: wrap; justify-content: center; gap: 0.2rem 1.4rem; margin: 0; padding: 0; font-size: 0.8rem; }
.legend li { display: flex; align-items: center; gap: 0.45rem; margin: 0; }
.legend li::before { content: ""; width: 1.3rem; }
.predicted::before { border-top: 2px solid var(--predicted); }
.asked::before { border-top: 2px dashed var(--asked); }
.lagging::before { border-top: 4px solid var(--lagging); }
.protected::before { border-top: 6px solid var(--protected); }
.legend .join::before { width: 0; height: 1rem; border-left: 2px dotted var(--join); }
