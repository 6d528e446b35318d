.climb { display: block; width: 100%; min-width: 50rem; }
text { font: 13px var(--font-sans); user-select: none; }

.office { fill: #1a2440; }
.occupant, .level { fill: var(--dim); }
.level { font-size: 15px; }

.column { cursor: pointer; text-anchor: middle; }
.column > rect { fill: transparent; }
.column:hover > rect { fill: #f0c45922; }
.mirror { fill: var(--foreground); font: 700 15px var(--font-typed); }

.marker polygon { fill: var(--stamp-glow); }
.marker text { fill: var(--night); font-weight: 700; }

/* A drawing keeps its colors, so what has only the page behind it has to follow the theme. */
@media (forced-colors: active) {
  .level, .mirror { fill: CanvasText; }
  .marker polygon { stroke: CanvasText; }
}
