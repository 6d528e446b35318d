.briefing {
  display: grid;
  grid-template-columns: minmax(0, 36rem) minmax(0, 34rem);
  gap: 3.5rem;
  place-content: center;
  align-items: center;
  min-height: 100dvh;
  padding: 1.5rem 2rem;
}

.pitch { display: grid; gap: 1rem; }
h1 { font-size: clamp(2.4rem, 5vw, 3.7rem); line-height: 1.02; font-weight: 500; }
h1 em { color: var(--gold); }
.lead { font: 1.2rem / 1.45 var(--font-heading); }

.duties { display: grid; gap: 0.3rem; margin: 0; padding-left: 1.3rem; color: var(--dim); }
.duties b { color: var(--foreground); font-weight: 600; }
.duties li::marker { color: var(--gold); }

.booking {
  display: grid;
  gap: 0.6rem;
  max-width: none;
  margin-top: 0.5rem;
  padding: 1.1rem 1.25rem;
  border: 1px solid var(--line);
  border-radius: 12px;
  background: var(--panel);
}

.terms {
  display: flex;
  flex-wrap: wrap;
  justify-content: space-between;
  font: 1.35rem var(--font-heading);
}

.terms output:last-child { color: var(--gold); }
.booking small { color: var(--dim); }
.booking input { width: 100%; }
.booking button { min-height: 2.75rem; font-size: 1rem; }

@media (width < 52rem) {
  .briefing { grid-template-columns: minmax(0, 1fr); gap: 1rem; padding: 1.25rem; }
  .briefing > :global(svg) { order: -1; max-width: 14rem; margin-inline: auto; }
}
