.hearing { --folder-width: 60rem; }

.floor {
  display: grid;
  grid-template-columns: minmax(0, 1fr) 21rem;
  gap: 1.1rem;
}

.statement { display: flex; flex-direction: column; padding: 0.8rem 1rem; }
.statement .eyebrow { color: var(--faint-ink); }
.statement h3 { padding-bottom: 0.45rem; border-bottom: 3px double #b9ad90; }

.item {
  display: grid;
  grid-template-columns: 1.5rem minmax(0, 1fr) auto;
  gap: 0.3rem 0.6rem;
  align-items: center;
  min-height: 3.3rem;
  padding-block: 0.4rem;
}

.item, .nothing { border-bottom: 1px solid #d6ccb3; }
.label { font: 700 0.95rem var(--font-typed); }
.evidence { font: 1rem / 1.2 var(--font-heading); }
.nothing, .settled { color: var(--faint-ink); font: italic 1rem / 1.3 var(--font-heading); }
.nothing { padding-block: 1rem; }

.choice { display: flex; flex-flow: row wrap; gap: 0.3rem; margin: 0; padding: 0; border: 0; }

.choice label {
  display: flex;
  gap: 0.4rem;
  align-items: center;
  min-height: 2.25rem;
  padding-inline: 0.55rem;
  border: 1px solid #b9ad90;
  border-radius: 4px;
  font-size: 0.85rem;
  white-space: nowrap;
  cursor: pointer;
}

.choice label:has(:checked) { border-color: var(--ink); background: #f0c45966; }

.testimony { display: grid; gap: 0.15rem; margin-top: auto; padding-top: 0.7rem; }
.testimony q { color: #1b3a8a; font: italic 1.35rem / 1.25 var(--font-hand); }

.stakes { display: grid; gap: 0.6rem; align-content: start; }
.consequences { display: grid; gap: 0.2rem; }
.money { color: var(--alarm); font: 1.35rem / 1.2 var(--font-heading); }
.balance { margin-bottom: 0.6rem; }
.granted { color: var(--gold); }

.watching { --portrait-size: 2.1rem; margin: 0; padding: 0; }
.watching li { display: flex; gap: 0.3rem; align-items: center; justify-content: space-between; }
.watching :global(.nameplate) { padding-inline: 0; }
.rise { flex: 0 0 4.9rem; color: var(--alarm); font-size: 0.8rem; line-height: 1.25; text-align: end; }

.penalty {
  display: grid;
  grid-template-columns: auto minmax(0, 1fr);
  gap: 0.6rem;
  align-items: center;
  padding: 0.5rem 0.7rem;
  border: 1px solid var(--line);
  border-radius: 8px;
  color: var(--dim);
  font-size: 0.85rem;
  line-height: 1.35;
}

.at-risk { border-color: var(--alarm); color: var(--alarm); }
.stakes button { min-height: 2.75rem; font-size: 1rem; }
.stakes > small { margin-top: -0.3rem; text-align: center; }

.minutes {
  display: flex;
  flex-wrap: wrap;
  gap: 0.4rem 1.5rem;
  align-items: center;
  justify-content: space-between;
  padding: 0.5rem 1.1rem;
  border-left: 0.4rem solid #5a1f33;
}

.minutes :global(.chair) { --portrait-size: 3.4rem; }
.ruling { display: grid; margin-left: auto; text-align: end; }
.ruling .eyebrow { color: var(--faint-ink); }
.ruling b { font: 500 1.35rem / 1.2 var(--font-heading); }
.is-cut { color: #b3172b; }

@media (width < 56rem) {
  .floor { grid-template-columns: minmax(0, 1fr); }
}

@media (width < 36rem) {
  .item { grid-template-columns: 1.5rem minmax(0, 1fr); padding-block: 0.6rem; }
  .choice { grid-column: 1 / -1; }
  .choice label { flex: 1; min-height: 2.75rem; }
  .settled { grid-column: 2; }
}

@media (width < 20rem) {
  .choice label { flex-basis: 100%; }
  .watching li { flex-wrap: wrap; gap: 0; }
  .rise { flex-basis: 100%; }
}
