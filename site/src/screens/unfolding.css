.unfolding { --folder-width: 46rem; }

.stepper { display: flex; gap: 0.6rem; align-items: center; }
.stepper b { min-width: 10.5rem; font-weight: 600; text-align: center; }

/* Each fold is darker along its crease, and swings down from the one above. */
.folds { perspective: 60rem; }

.fold {
  display: grid;
  grid-template-columns: 13.5rem minmax(0, 1fr);
  gap: 0.3rem 1rem;
  align-items: center;
  padding: 0.65rem 1rem;
  border-radius: 0;
  transform-origin: top;
}

.fold + .fold {
  background: linear-gradient(#0003, transparent 1.1rem), #ece3cc;
  animation: unfold 0.6s ease-out;
}

.fold:nth-child(3) { background-color: #e1d6bb; }
.fold:nth-child(4) { background-color: #d9cdae; }

@keyframes unfold { from { transform: rotateX(-90deg); filter: brightness(0.4); } }

.author, .text { display: grid; gap: 0.15rem; }
.memory { padding-inline: 0.4rem; color: #554e40; font-size: 0.75rem; line-height: 1.25; }
.director b { padding-inline: 0.4rem; font-weight: 600; }
.text .eyebrow { color: #554e40; }
.said { font: 1.1rem / 1.25 var(--font-heading); }

.letter .note { background-color: #fbeea0; }
.note .text { grid-column: 1 / -1; }
.note .said { color: #1b3a8a; font: italic 1.35rem / 1.3 var(--font-hand); }

/* The gauges line up down the letter, so that their lengths can be compared. */
.gauge {
  display: grid;
  grid-template-columns: minmax(0, 1fr) 4.6rem 4.4rem;
  gap: 0.5rem;
  align-items: center;
  justify-items: start;
}

.note .gauge { margin-left: 14.5rem; }
.stamp-only > :global(.stamp) { grid-column: 3; }
.gauge small { color: inherit; font-size: 0.78rem; white-space: nowrap; }
.track { width: 100%; height: 0.45rem; border-radius: 1rem; background: #0002; }

.track i {
  display: block;
  height: 100%;
  border-radius: inherit;
  background: var(--stamp-ink);
  transition: width 0.3s;
}

.flap {
  justify-self: center;
  min-width: 11rem;
  height: 2.5rem;
  margin-top: -0.8rem;
  border-radius: 0 0 1.25rem 1.25rem;
}

@media (width < 40rem) {
  .fold { grid-template-columns: minmax(0, 1fr); }
  .note .gauge { margin-left: 0; }
}

@media (width < 20rem) {
  .stepper b { flex: 1; min-width: 0; }
  .gauge { grid-template-columns: minmax(0, 1fr) auto; padding-right: 0.2rem; }
  .track { grid-column: 1 / -1; }
  .stamp-only > :global(.stamp) { grid-column: 2; }
}

@media (forced-colors: active) {
  .track { outline: 1px solid; }
  .track i { background: CanvasText; }
}
