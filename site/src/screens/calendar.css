.bar {
  grid-column: 1 / -1;
  display: flex;
  flex-wrap: wrap;
  gap: 0.6rem 1.5rem;
  align-items: center;
}

h1 { min-width: 7rem; font: 500 2rem / 1 var(--font-heading); white-space: nowrap; }

.timeline { flex: 1 1 18rem; display: flex; gap: 3px; margin: 0; padding: 0; }

.timeline li {
  flex: 1;
  display: flex;
  flex-wrap: wrap;
  gap: 0 0.2rem;
  place-content: center;
  align-items: center;
  min-width: 0;
  min-height: 1.75rem;
  border-radius: 4px;
  background: #1a2440;
  color: var(--dim);
  font-size: 0.75rem;
}

.timeline [title]:not(.now) { color: var(--gold); }
.timeline .polishing { border-bottom: 2px solid #f0c45966; }
.timeline .past { background: #f0c45926; }
.timeline .now { background: var(--gold); color: var(--night); font-weight: 700; }

.figures { display: flex; gap: 1.5rem; margin: 0; }
.figures dd { margin: 0; font: 1.25rem / 1.2 var(--font-heading); }

.decisions { display: flex; gap: 0.5rem; margin-left: auto; }
.decisions .primary { min-width: 7.5rem; }

@media (width < 48rem) {
  h1 { min-width: 0; font-size: 1.6rem; }
  .bar { column-gap: 0.5rem; }
  .timeline, .figures { order: 1; flex-basis: 100%; justify-content: space-between; }
}

@media (width < 20rem) {
  h1 { margin-right: auto; }
  .decisions { display: contents; }
  .decisions .primary { flex-basis: 100%; }
  .timeline { display: grid; grid-template-columns: repeat(8, minmax(0, 1fr)); }
}
