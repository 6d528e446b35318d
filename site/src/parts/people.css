.nameplate {
  display: flex;
  gap: 0.55rem;
  align-items: center;
  padding: 0.2rem 0.4rem;
  text-align: start;
}

.nameplate > span { display: grid; line-height: 1.25; }
.nameplate b { font-weight: 600; }
.nameplate small { color: var(--muted-foreground); font-size: 0.78rem; }

.fear { display: flex; flex-wrap: wrap; gap: 0 0.6rem; align-items: center; font-weight: 600; }
.pips { display: flex; gap: 2px; }

.pips i {
  width: 0.6rem;
  height: 0.9rem;
  border-radius: 2px;
  background: var(--line);
  transition: background 0.5s;
}

.pips .lit { background: #7ccbf5; }

.chair { --portrait-size: 4.5rem; display: flex; gap: 0.9rem; align-items: center; }
.chair p { display: grid; gap: 0.2rem; }
.chair q { font: italic 1.2rem / 1.25 var(--font-heading); }
.chair small { color: var(--muted-foreground); font-size: 0.8rem; }
.chair b { font-weight: 600; }

@media (width < 36rem) {
  .chair { --portrait-size: 3.4rem; }
  .chair q { font-size: 1.05rem; }
}

@media (forced-colors: active) {
  .pips i { border: 1px solid; }
  .pips .lit { background: CanvasText; }
}
