.cost {
  margin-inline-start: auto;
  padding-inline-start: 1rem;
}

.cost:not(.short) { color: var(--muted-foreground) }

.primary { flex: none }

.spare {
  display: flex;
  align-items: center;
  justify-content: space-between;
  gap: 0.5rem;
  margin: 0;
  padding: 0.5rem 0.7rem;
  border-radius: var(--radius);
  background: color-mix(in srgb, var(--primary) 10%, transparent);
}
