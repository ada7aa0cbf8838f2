.proposal {
  width: 36rem;
  padding-bottom: 0;
  scroll-padding-block: 0;
}

/* The buttons stay in view, so a long proposal opens at its top, where its cost is. */
footer {
  position: sticky;
  bottom: 0;
  margin-top: 0.5rem;
  padding-block: 0.75rem 1.5rem;
  background: inherit;
}

.effects {
  display: flex;
  flex-wrap: wrap;
  justify-content: space-between;
  gap: 0.5rem 1.5rem;
  padding: 0.75rem 1rem;
  border-radius: var(--radius);
  background: var(--paper);
}

.effects > div { display: block }

dt {
  color: var(--muted-foreground);
  font-size: 0.85rem;
}

dd {
  margin: 0;
  font-size: 1.1rem;
  font-weight: 600;
}

dd .muted { font-weight: 400 }

.placements {
  display: grid;
  gap: 0.35rem;
  padding: 0;
  list-style: none;
}

.placements li {
  display: flex;
  align-items: center;
  gap: 0.6rem;
  margin: 0;
}

.leftovers {
  padding: 0.75rem 1rem;
  border-radius: var(--radius);
  background: var(--short-wash);
}

.leftovers ul { margin-block: 0.25rem }
