.repair {
  display: flex;
  flex-wrap: wrap;
  gap: 0.5rem 0.7rem;
  align-items: center;
  min-height: 3.25rem;
  padding: 0.5rem 0.8rem;
  border: 1px solid var(--line);
  border-radius: 8px;
  outline: none;
}

p { flex: 1 1 14rem; }
b { color: var(--gold); }
strong { display: block; color: var(--alarm); font-weight: 600; }
