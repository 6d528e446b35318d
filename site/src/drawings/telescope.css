.definitions { position: absolute; width: 0; height: 0; }

.brochure { width: 100%; filter: drop-shadow(0 0 60px #eab94833); }
.hub { fill: none; stroke: #eab94855; stroke-width: 1.5; }

.segment { animation: arrive 0.7s calc(var(--order) * 40ms) backwards; }

.tick {
  fill: none;
  stroke: #4a3208;
  stroke-width: 4;
  stroke-linecap: round;
  stroke-linejoin: round;
  stroke-dasharray: 1 2;
  animation: tick 0.25s calc(0.8s + var(--order) * 90ms) backwards;
}

@keyframes arrive { from { opacity: 0; scale: 0.6; } }
@keyframes tick { from { stroke-dashoffset: 1.1; } }
