.outline {
  display: flex;
  flex-direction: column;
  height: 100%;
  min-height: 0;
  background: var(--background);
}

header {
  display: flex;
  gap: 0.6rem;
  padding: 1rem 0.75rem 0.5rem 1rem;
}

header > :first-child { flex: 1 }

.tree {
  flex: 1;
  min-height: 0;
  padding-inline: 0.4rem;
}

.area-row {
  display: flex;
  flex: 1;
  align-items: center;
  gap: 0.5rem;
  min-width: 0;
}

.name {
  flex: 1;
  overflow: hidden;
  text-overflow: ellipsis;
  white-space: nowrap;
}

[data-depth="0"] .name, [data-depth="1"] .name { font-weight: 650 }

.people, .count {
  font-size: 0.85rem;
  font-variant-numeric: tabular-nums;
}

.people { color: var(--muted-foreground) }

.count {
  min-width: 1.9rem;
  border-radius: 1rem;
  text-align: center;
}

.count.is-short {
  background: var(--short-wash);
  color: var(--short);
  font-weight: 650;
}

.hint {
  margin: 0;
  padding: 0.6rem 1rem;
  border-top: 1px solid var(--border);
  color: var(--muted-foreground);
  font-size: 0.8rem;
}
