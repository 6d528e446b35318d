@import "stet/look";

@palette { color: #eab948; gray: cool }

/* The page is a night sky, and the paperwork lies on top of it. */
:root {
  --font-heading: "Iowan Old Style", "Palatino Linotype", Palatino, Georgia, "Liberation Serif", serif;
  --font-typed: "American Typewriter", "Courier New", "Liberation Mono", monospace;
  --font-hand: "Bradley Hand", "Segoe Print", "Comic Neue", var(--font-heading);

  --night: #090d1a;
  --panel: #121a2e;
  --line: #2a3552;
  --dim: #a3aec8;
  --gold: #f0c459;
  --alarm: #ff9a8a;
  --relief: #7fdca4;
  --paper: #f6f0e1;
  --ink: #26221b;
  --faint-ink: #675f4f;
}

html { background: var(--night); }

body {
  min-height: 100dvh;
  background: radial-gradient(90rem 50rem at 70% -10%, #18244a, transparent) no-repeat var(--night);
}

/* Stet's own controls take their dark colors from the sky. */
:root, .dark {
  --background: light-dark(var(--paper), var(--night));
  --card: light-dark(var(--paper), var(--panel));
  --popover: light-dark(var(--paper), var(--panel));
  --muted: light-dark(#f6f0e1, #1a2440);
  --secondary: light-dark(#fffcf3, #222d4d);
  --accent: light-dark(#fffcf3, #252f52);
  --border: light-dark(#d6ccb3, var(--line));
}

.dark { background: none; }

h1, h2, h3, p { margin: 0; }

.eyebrow {
  color: var(--dim);
  font: 600 0.72rem / 1.4 var(--font-sans);
  letter-spacing: 0.12em;
  text-transform: uppercase;
}

.paper {
  --muted-foreground: var(--faint-ink);
  border-radius: 3px;
  background: var(--paper);
  color: var(--ink);
  box-shadow: 0 1px 0 #fff8 inset, 0 8px 24px #0007;
}

/* A toast that has a button has "Dismiss" written on it, and needs no × as well. */
.toast button + .toast-dismiss { display: none; }

/* Each state of a mirror has a color for ink on paper, and a brighter one for the sky. */
.is-ready { --stamp-ink: #23703f; --stamp-glow: #6fcf97; }
.is-minor { --stamp-ink: #8a6100; --stamp-glow: #ffe27a; }
.is-serious { --stamp-ink: #b4470b; --stamp-glow: #ff9a4d; }
.is-critical { --stamp-ink: #b3172b; --stamp-glow: #ff5d6c; }
.is-in_repair { --stamp-ink: #245ca8; --stamp-glow: #7db4ff; }
.is-disclosed { --stamp-ink: #5a1f33; --stamp-glow: #e79ab4; }
.is-repaired { --stamp-ink: #116c72; --stamp-glow: #6fdbd6; }

@media (prefers-reduced-motion: reduce) {
  *, ::before, ::after { animation: none !important; transition: none !important; }
}
