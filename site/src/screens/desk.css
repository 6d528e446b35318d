.desk {
  display: grid;
  grid-template-columns: clamp(15rem, 21vw, 21rem) minmax(0, 1fr);
  gap: 0.9rem 1.25rem;
  max-width: 96rem;
  margin-inline: auto;
  padding: 0.9rem 1.25rem 1.5rem;
}

/* It's always there, so that a screen reader hears the committee's answer arrive. */
.from-above { grid-column: 1 / -1; }
.from-above:empty { position: absolute; }

aside { display: grid; gap: 0.9rem; align-content: start; }

.person { display: block; max-width: 100%; padding: 0; border-radius: 4px; cursor: pointer; }
.person:hover { background: #f0c45944; }

@media (width < 68rem) {
  .desk { grid-template-columns: minmax(0, 1fr); padding-inline: 0.75rem; }
  aside { grid-template-columns: repeat(auto-fit, minmax(min(16rem, 100%), 1fr)); align-items: center; }
}
