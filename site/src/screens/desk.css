.desk { display: grid; gap: 0.9rem; max-width: 92rem; margin-inline: auto; padding: 0.9rem 1.25rem 1.5rem; }

.bar { display: flex; flex-wrap: wrap; gap: 0.6rem 1.75rem; align-items: center; }
.bar h1 { font: 500 2rem / 1 var(--font-heading); }
.figures { display: flex; gap: 1.75rem; margin: 0 0 0 auto; }
.figures dd { margin: 0; font: 1.25rem / 1.2 var(--font-heading); }

.person { display: block; padding: 0; border-radius: 4px; cursor: pointer; }
.person:hover { background: #f0c45944; }
