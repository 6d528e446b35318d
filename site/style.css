@import "stet/look";

@palette { color: #eab948; gray: cool }

/* The page is a night sky, and the paperwork lies on top of it. */
:root {
  --font-heading: "Iowan Old Style", "Palatino Linotype", Palatino, Georgia, "Liberation Serif", serif;
  --font-typed: "American Typewriter", "Courier New", "Liberation Mono", monospace;
  --font-hand: "Bradley Hand", "Segoe Print", "Comic Neue", var(--font-heading);

  --night: #090d1a;
  --panel: #121a2e;
  --line: #2a3552;
  --dim: #a3aec8;
  --gold: #f0c459;
  --paper: #f6f0e1;
  --ink: #26221b;
  --faint-ink: #675f4f;
}

body { background: radial-gradient(90rem 50rem at 70% -10%, #18244a, transparent) no-repeat var(--night); }

.dark { background: none; }

h1, h2, h3, p { margin: 0; }

.eyebrow {
  color: var(--dim);
  font: 600 0.72rem / 1.4 var(--font-sans);
  letter-spacing: 0.12em;
  text-transform: uppercase;
}

@media (prefers-reduced-motion: reduce) {
  *, ::before, ::after { animation: none !important; transition: none !important; }
}
