.agenda { display: grid; gap: 0.4rem; margin: 0; padding: 0; }

li {
  display: flex;
  gap: 0.7rem;
  align-items: center;
  padding: 0.45rem 0.75rem;
  border: 1px dashed #f0c45977;
  border-radius: 8px;
  color: var(--gold);
}

li p { display: grid; line-height: 1.3; }
li b { font-weight: 600; }
li small { color: var(--dim); font-size: 0.8rem; }

.done { border: 1px solid var(--line); background: var(--panel); color: var(--foreground); }
.waiting { border-color: var(--alarm); color: var(--alarm); }

.margin { color: #1f49a8; font: italic 600 0.85rem / 1.2 var(--font-hand); }
