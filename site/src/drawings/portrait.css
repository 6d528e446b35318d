.portrait {
  flex: none;
  width: var(--portrait-size, 2.75rem);
  height: var(--portrait-size, 2.75rem);
  border-radius: 50%;
  background: #c8d3dc;
}

.brows, .glasses, .mouth {
  stroke: #33251e;
  stroke-width: 1.2;
  stroke-linecap: round;
  stroke-linejoin: round;
}

.brows, .glasses { fill: none; }
.glasses { stroke-width: 0.9; }
.mouth { fill: white; stroke: #6b2a24; }
.brows, .mouth { transition: d 0.6s; }
.sweat { fill: #7ccbf5; stroke: #2d7fb0; stroke-width: 0.6; }
