.room { display: block; width: 100%; border-radius: 8px; }

.door { transition: translate 0.8s cubic-bezier(0.6, 0, 0.2, 1); }
.open .left { translate: -202px 0; }
.open .right { translate: 202px 0; }

text { text-anchor: middle; }
.number { fill: #e6ecf5; font: 700 46px var(--font-sans); }
.notice { fill: var(--ink); font: 700 12px var(--font-typed); }
