.plot {
  position: relative;
  height: clamp(13rem, 22vw, 19rem);
  margin: 0.2rem 0.6rem 3rem 3.3rem;
  font-size: 0.75rem;
  font-variant-numeric: tabular-nums;
  cursor: crosshair;
  touch-action: pan-y;
}

svg, .degree-mark, .degree-mark span, .hour-mark, .segment-span, .program-span, .join, .cursor, .cursor > * { position: absolute; }
svg { width: 100%; height: 100%; overflow: visible; }

polyline, line { fill: none; stroke-linecap: round; stroke-linejoin: round; vector-effect: non-scaling-stroke; }
.glow { opacity: 0.5; }
.asked { stroke: var(--asked); stroke-width: 1.5; stroke-dasharray: 4 5; }
.predicted { stroke: var(--predicted); stroke-width: 2.5; }
.lagging { stroke: var(--lagging); stroke-width: 4; }
.protected { stroke: var(--protected); stroke-width: 6; }

.degree-mark { inset-inline: 0; border-top: 1px solid #ffffff14; }
.degree-mark span { right: 100%; padding-right: 0.5rem; color: var(--asked); translate: 0 -50%; }
.hour-mark { top: calc(100% + 1.85rem); color: var(--asked); white-space: nowrap; translate: -50%; }

.segment-span, .program-span {
  top: calc(100% + 0.25rem);
  height: 1.3rem;
  border-radius: 5px;
  background: #4a372d;
  box-shadow: inset 0 0 0 1px var(--chamber);
  line-height: 1.3rem;
  text-align: center;
  container-type: inline-size;
}

.program-span { top: calc(100% + 1.6rem); background: #2c4256; }
.join { top: 0; bottom: -2.9rem; border-left: 2px dotted var(--join); translate: -1px; pointer-events: none; }
.plot.spread { margin-bottom: 4.35rem; }
.spread .hour-mark { top: calc(100% + 3.2rem); }

@container (max-width: 4.5rem) {
  .word { display: none; }
}

@container (max-width: 0.6rem) {
  :is(.segment-span, .program-span) span { display: none; }
}

.cursor { inset-block: 0; border-left: 1px solid #ffffff59; pointer-events: none; }
.cursor i { width: 11px; height: 11px; border-radius: 50%; background: #fff; box-shadow: 0 0 10px 3px #ffb866; translate: -6px -50%; }
.readout { bottom: 0.5rem; left: 0.5rem; display: grid; width: max-content; max-width: 36vw; padding: 0.4rem 0.6rem; border-radius: 6px; background: #000c; }
.readout b { font-size: 0.9rem; }
.flipped .readout { right: 0.5rem; left: auto; }

@media (max-width: 36rem) {
  .hour-mark:nth-child(even of .hour-mark) { display: none; }
}
