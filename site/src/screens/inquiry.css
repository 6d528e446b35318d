.inquiry {
  display: grid;
  grid-template-columns: minmax(0, 1fr);
  gap: 2.5rem;
  max-width: 76rem;
  margin-inline: auto;
  padding: 1.5rem 1.25rem 4rem;
}

.first-light {
  display: grid;
  grid-template-columns: minmax(0, min(86dvh, 58%)) minmax(0, 1fr);
  gap: 2.5rem;
  align-items: center;
}

.first-light > :global(:first-child) {
  overflow: hidden;
  border: 1px solid var(--line);
  border-radius: 10px;
}

.verdict { display: grid; gap: 0.9rem; }
h1 { font: 500 clamp(2.1rem, 4vw, 3.2rem) / 1.03 var(--font-heading); }
.story { font: italic 1.2rem / 1.35 var(--font-heading); }

.score { margin: 0; }

.score > div {
  display: flex;
  gap: 1rem;
  align-items: baseline;
  justify-content: space-between;
  padding-block: 0.45rem;
  border-bottom: 1px solid var(--line);
}

.score dt { color: var(--dim); }
.score dd { margin: 0; font: 1.35rem / 1.1 var(--font-heading); white-space: nowrap; }
.total dt { color: var(--foreground); font-size: 1.1rem; }
.total dd { color: var(--gold); font-size: 2.75rem; }
.cover-ups dd { color: var(--alarm); }

@media (width < 52rem) {
  .inquiry { padding-inline: 0.75rem; }
  .first-light { grid-template-columns: minmax(0, 1fr); gap: 1.25rem; }
}
