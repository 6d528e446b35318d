.liftoff {
  position: fixed;
  inset: 0;
  overflow: hidden;
  background: linear-gradient(var(--night) 30%, #2b2a58 70%, #b9604a);
}

svg { width: 100%; height: 100%; overflow: visible; }

.tower { fill: none; stroke: #0b0f1e; stroke-width: 3; }
.rocket { animation: rise 4s 0.4s cubic-bezier(0.6, 0, 0.9, 0.6) forwards; }
.flame, .smoke { transform-box: fill-box; }
.flame { transform-origin: top; animation: flicker 0.12s infinite alternate; }

.smoke {
  fill: #e9d9d2;
  opacity: 0.85;
  transform-origin: center;
  animation: billow 2.5s calc(var(--order) * 0.2s) ease-out backwards;
}

.caption {
  position: absolute;
  top: 12%;
  left: 8%;
  display: grid;
  gap: 0.8rem;
  justify-items: start;
  max-width: 19rem;
}

h1 { font: 500 3.5rem / 1 var(--font-heading); }
p { font: italic 1.25rem / 1.3 var(--font-heading); }

@keyframes rise { to { translate: 0 -900px; } }
@keyframes flicker { to { scale: 0.92 1.15; } }
@keyframes billow { from { opacity: 0; scale: 0; } }
