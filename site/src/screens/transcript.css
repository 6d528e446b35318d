.transcript { display: grid; grid-template-columns: minmax(0, 1fr); gap: 0.9rem; }
h2 { font: 500 2rem / 1.1 var(--font-heading); }

/* A hearing can name a dozen mirrors, and none of them may be cut off. */
.transcript :global(td) { overflow: visible; white-space: normal; }
