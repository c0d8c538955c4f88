.walkthrough { display: grid; gap: 1rem; }
.cue { display: grid; align-content: start; justify-items: center; gap: 1rem; min-height: 12.5rem; font-size: 1.6rem; }
.meaning { font-size: 1.05rem; text-align: center; }

.display {
  display: flex;
  align-items: baseline;
  justify-self: stretch;
  padding: 1rem 1.25rem;
  border: 4px solid #3a2f2a;
  border-radius: 12px;
  background: #140b08;
  color: #ff7448;
  font: 1.4rem/1 ui-monospace, monospace;
  text-shadow: 0 0 14px #ff4a1499;
}

.display b { margin-inline-start: auto; font-size: 3.2rem; }
progress { width: 100%; }
footer button { flex: 1; min-height: 3rem; }
