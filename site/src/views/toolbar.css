.tools {
  display: flex;
  gap: 0.15rem;
  margin-inline-start: auto;
}
