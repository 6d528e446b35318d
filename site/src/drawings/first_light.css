.picture { display: block; width: 100%; background: radial-gradient(#120a0c, #020208 70%); }

.spot { opacity: 0; animation: gather 2.4s ease-in-out; }

@keyframes gather {
  0% { opacity: 0; translate: var(--x) var(--y); }
  15%, 35% { opacity: 1; translate: var(--x) var(--y); }
  90% { opacity: 1; translate: 0 0; }
}

text { fill: #b9cdf5; font: 600 15px var(--font-sans); text-anchor: middle; user-select: none; }

.outline { opacity: 0; transition: opacity 0.3s; pointer-events: none; }
.outline polygon { fill: none; stroke: #7db4ff55; }
.labeled .outline { opacity: 1; }

.flaw { outline: none; cursor: pointer; animation: linger 1.5s 0.6s backwards; }
.flaw > polygon { fill: transparent; stroke: transparent; stroke-width: 2; }
.flaw > text { fill: white; font-size: 13px; opacity: 0; }
.flaw:is(:hover, :focus-visible) > polygon { stroke: var(--gold); }
.flaw:is(:hover, :focus-visible) > text { opacity: 1; }

@keyframes linger { from { opacity: 0; } }
