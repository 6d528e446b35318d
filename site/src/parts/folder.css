/* It hangs from the top, so that its buttons stay still when it grows. */
.folder {
  margin: min(5dvh, 3rem) auto auto;
  width: min(var(--folder-width, 50rem), 100vw - 1rem);
  max-width: none;
  max-height: calc(95dvh - 0.5rem);
  padding: 1.1rem 1.25rem 1.25rem;
  gap: 0.8rem;
  border: 1px solid var(--line);
  background: var(--panel);
}

.heading { display: flex; gap: 1rem; align-items: start; justify-content: space-between; }
.heading h2 { font: 500 1.7rem / 1.15 var(--font-heading); }
.contents { display: grid; grid-template-columns: minmax(0, 1fr); gap: 0.8rem; }

@media (width < 20rem) {
  .folder { padding-inline: 0.7rem; }
}
