.ledger { display: grid; grid-template-columns: minmax(0, 1fr); gap: 0.9rem; }
h2 { font: 500 2rem / 1.1 var(--font-heading); }
.link { font-weight: 700; }
