.map { display: block; width: 100%; max-width: 22rem; margin-inline: auto; }

.tile { cursor: pointer; fill: #3d2905; }
.tile:hover polygon { filter: brightness(1.18); }
.tile:not(.is-ready) { fill: var(--stamp-glow); }
.tile:not(.is-ready) polygon { fill: #1c2238; stroke: var(--stamp-glow); stroke-width: 3; }
.tile.is-repaired { fill: #063f3c; }
.tile.is-repaired polygon { fill: url(#gold); }
.is-in_repair polygon { stroke-dasharray: 8 5; }

text { text-anchor: middle; user-select: none; }
.name { font: 700 25px var(--font-typed); }
.state { font: 600 14px var(--font-sans); }

@media (width < 68rem) {
  .map { max-width: 17rem; }
}
