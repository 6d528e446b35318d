.sheet {
  width: min(var(--sheet-width, 50rem), 100vw - 1rem);
  max-width: none;
  max-height: calc(100dvh - 1rem);
  padding: 1.1rem 1.25rem 1.25rem;
  gap: 0.8rem;
  border: 1px solid var(--line);
  background: var(--panel);
}

.heading { display: flex; gap: 1rem; align-items: start; justify-content: space-between; }
.heading h2 { font: 500 1.7rem / 1.15 var(--font-heading); }
.contents { display: grid; grid-template-columns: minmax(0, 1fr); gap: 0.8rem; }
