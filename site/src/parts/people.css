.nameplate { display: flex; gap: 0.55rem; align-items: center; padding: 0.2rem 0.4rem; text-align: start; }
.nameplate > span { display: grid; line-height: 1.25; }
.nameplate b { font-weight: 600; }
.nameplate small { color: var(--muted-foreground); font-size: 0.78rem; }
