.post {
  display: grid;
  grid-template-columns: repeat(3, minmax(0, 1fr));
  gap: 0.75rem;
  align-content: start;
}

.post > article { animation: land 0.45s ease-out backwards; }
.post > :nth-child(2) { animation-delay: 80ms; }
.post > :nth-child(3) { animation-delay: 160ms; }
.post > :nth-child(4) { animation-delay: 240ms; }

@keyframes land { from { opacity: 0; translate: 0 -1.25rem; rotate: -1deg; } }

.cover {
  --portrait-size: 3.4rem;
  grid-column: 1 / -1;
  display: flex;
  flex-wrap: wrap;
  gap: 0.5rem 1.5rem;
  align-items: center;
  justify-content: space-between;
  padding: 0.6rem 1.1rem;
}

.cover h2 { font: 500 1.75rem / 1.15 var(--font-heading); }
.covering-line, .opening { color: var(--faint-ink); font: italic 1rem / 1.3 var(--font-heading); }

.memo {
  display: grid;
  grid-row: span 3;
  grid-template-rows: subgrid;
  gap: 0;
  padding: 0.7rem 0.55rem 0.4rem;
}

.memo header {
  display: grid;
  gap: 0.25rem;
  align-content: start;
  padding-bottom: 0.45rem;
  border-bottom: 3px double #b9ad90;
}

.memo h3, .opening { padding-inline: 0.4rem; }
.memo h3 { color: var(--faint-ink); }

.bay { --portrait-size: 2.1rem; display: grid; align-content: start; padding-block: 0.3rem; }
.bay + .bay { border-top: 1px solid #d6ccb3; }

.line {
  display: grid;
  grid-template-columns: 1.35rem minmax(0, 1fr) auto;
  gap: 0.4rem;
  align-items: center;
  width: 100%;
  min-height: 3.3rem;
  padding: 0.2rem 0.4rem;
  border-radius: 4px;
  text-align: start;
  cursor: pointer;
}

.line:hover { background: #f0c45944; }
.label { font: 700 0.95rem var(--font-typed); }
.words { display: grid; font: 0.95rem / 1.17 var(--font-heading); }

.stamp {
  padding: 0.12rem 0.3rem;
  border: 1.5px solid;
  border-radius: 3px;
  color: var(--stamp-ink);
  font: 700 0.62rem / 1.2 var(--font-sans);
  letter-spacing: 0.06em;
  text-transform: uppercase;
  white-space: nowrap;
  rotate: -4deg;
}

@media (width < 48rem) {
  .post { grid-template-columns: minmax(0, 1fr); }
}

@media (width < 20rem) {
  .line { grid-template-columns: minmax(0, 1fr) auto; row-gap: 0.1rem; padding-block: 0.4rem; }
  .words { grid-area: 2 / 1 / 3 / -1; }
}
