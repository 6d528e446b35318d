.left-out {
  display: flex;
  gap: 1rem;
  align-items: center;
  justify-content: center;
  border-radius: 0;
}
