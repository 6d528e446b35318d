.audience { --folder-width: 33rem; }

.profile { --portrait-size: 7.5rem; display: flex; gap: 1.1rem; align-items: start; }
.profile > div { display: grid; gap: 0.4rem; }
.memories { margin: 0; padding-left: 1.1rem; font: italic 1rem / 1.35 var(--font-heading); }

.chain {
  display: grid;
  grid-template-columns: repeat(3, minmax(0, 1fr));
  gap: 0.6rem;
  margin: -0.3rem 0 0;
  padding: 0;
}

.chain li {
  display: grid;
  gap: 0.2rem;
  align-content: start;
  min-height: 8.4rem;
  padding: 0.4rem;
  border-radius: 8px;
  background: #0c1224;
}

.chain .conversation { gap: 0.3rem; padding-inline: 0.3rem; font-size: 0.85rem; }

.conversation { display: grid; gap: 0.5rem; outline: none; }
.audience .occasion { font: 1.2rem var(--font-heading); }
.reply { font: italic 1.2em / 1.2 var(--font-heading); }
.effect { font-weight: 600; }
.worse { color: var(--alarm); }
.better { color: var(--relief); }

.choices { display: flex; flex-wrap: wrap; gap: 0.3rem; }
.choices button { flex: 1 1 auto; gap: 0.25rem; padding-inline: 0.35rem; font-size: 0.8rem; }
.choices b { font-weight: 600; }
.choices small { color: var(--gold); font-size: 0.7rem; }

.spelled-out { display: grid; gap: 0.4rem; }

.spelled-out button {
  justify-content: start;
  height: auto;
  min-height: 2.75rem;
  padding-inline: 0.8rem;
  font-size: 1rem;
  text-align: start;
  white-space: normal;
}

.spelled-out b { flex: 0 0 4.3rem; }
.spelled-out q { flex: 1; font: italic 1.05rem var(--font-heading); }
.spelled-out small { font-size: 0.9rem; }

@media (width < 46rem) {
  .chain { grid-template-columns: minmax(0, 1fr); }
  .chain li { min-height: 0; }
}

@media (width < 20rem) {
  .profile { --portrait-size: 5rem; flex-direction: column; gap: 0.6rem; }
  .spelled-out button { flex-wrap: wrap; justify-content: space-between; padding-block: 0.4rem; }
  .spelled-out q { flex-basis: 100%; order: 1; }
}
