.form-dialog { width: 31rem }

.field-row {
  display: grid;
  grid-auto-columns: minmax(0, 1fr);
  grid-auto-flow: column;
  align-items: end;
  gap: 0.75rem;
}

input {
  width: 100%;
  min-width: 0;
}

.mistake {
  margin: 0;
  padding: 0.5rem 0.75rem;
  border-radius: var(--radius);
  background: var(--short-wash);
  color: var(--short);
}
