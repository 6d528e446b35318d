.archive {
  display: grid;
  grid-template-columns: minmax(0, 1fr);
  gap: 0.7rem;
  outline: none;
  scroll-margin-top: 1rem;
}

h2 { font: 500 2rem / 1.1 var(--font-heading); }
h3 { margin-top: 1.2rem; font: 500 1.35rem var(--font-heading); }
.summary { color: var(--dim); font-size: 1rem; }
.scroller { overflow-x: auto; }

.weeks { display: flex; gap: 2px; }

.weeks button {
  flex: 1;
  display: grid;
  gap: 0.2rem;
  min-width: 0;
  height: auto;
  padding: 1.4rem 0 0.2rem;
  border-radius: 8px;
  text-align: center;
  justify-content: stretch;
  cursor: pointer;
}

.weeks button:hover { background: #ffffff0d; }

.weeks button[aria-pressed="true"] {
  background: #1f2b4d;
  box-shadow: 0 0 0 1px var(--gold) inset;
  color: var(--gold);
  font-weight: 700;
}

.bars { display: flex; gap: 4%; align-items: end; justify-content: center; height: 7rem; }

.bars i {
  position: relative;
  width: 34%;
  min-height: 1px;
  border-radius: 3px 3px 0 0;
  background: var(--stamp-glow);
}

.bars small {
  position: absolute;
  inset: auto -1rem 100%;
  color: var(--dim);
  font: 0.7rem / 1.5 var(--font-sans);
}

.written { --stamp-glow: #ff7a6c; }
.told { --stamp-glow: var(--paper); }

.legend {
  display: flex;
  flex-wrap: wrap;
  gap: 0.2rem 1.1rem;
  justify-content: center;
  color: var(--dim);
  font-size: 0.8rem;
}

.legend span::before {
  content: "";
  display: inline-block;
  width: 0.65rem;
  height: 0.65rem;
  margin-right: 0.35rem;
  border-radius: 2px;
  background: var(--stamp-glow);
}

.correction { color: #b3172b; font: italic 600 0.85rem / 1.2 var(--font-hand); }

@media (width < 48rem) {
  .bars small { display: none; }
}

@media (width < 20rem) {
  .weeks { overflow-x: auto; }
  .weeks button { min-width: 1.3rem; }
}

/* Forced colors would erase these backgrounds. The red stands out from both black and white. */
@media (forced-colors: active) {
  .written { --stamp-glow: #e02b1d; }
  .told { --stamp-glow: CanvasText; }
  .bars i, .legend span::before { forced-color-adjust: none; }
  .bars small { color: CanvasText; }
  .legend span::before { border: 1px solid CanvasText; }

  .weeks button[aria-pressed="true"] {
    background: Canvas;
    box-shadow: 0 0 0 3px Highlight inset;
    color: CanvasText;
  }
}
