.excerpt {
  display: flex;
  gap: 1rem;
  align-items: center;
  justify-content: space-between;
  padding: 0.55rem 0.9rem;
}

.excerpt p { display: grid; }
.excerpt .eyebrow { color: var(--faint-ink); }
.excerpt q { font: 1.15rem / 1.25 var(--font-heading); }

.scene {
  display: grid;
  grid-template-columns: repeat(2, minmax(0, 1fr));
  gap: 1.1rem;
  align-items: center;
}

.account { display: grid; gap: 0.55rem; justify-items: start; outline: none; }

.finding { display: flex; flex-wrap: wrap; gap: 0.2rem 0.7rem; align-items: center; }
.finding b { font: 500 1.35rem / 1.2 var(--font-heading); }
.finding :global(.stamp) { color: var(--stamp-glow); }
.last-visit { font: 1.15rem / 1.3 var(--font-heading); }

blockquote {
  margin: 0;
  padding: 0;
  border: 0;
  color: inherit;
  font: italic 1.05rem / 1.3 var(--font-heading);
}

cite { display: block; color: var(--dim); font: 0.8rem / 1.8 var(--font-sans); }

@media (width < 40rem) {
  .scene { grid-template-columns: minmax(0, 1fr); }
}

@media (width < 20rem) {
  .excerpt { flex-wrap: wrap; gap: 0.3rem 1rem; }
}
