.offered {
  margin-inline-start: auto;
  padding-inline-start: 1rem;
  color: var(--muted-foreground);
  white-space: nowrap;
}

.shared-places {
  flex-basis: 100%;
  min-width: 0;
  padding-inline-start: 0.6rem;
  border-inline-start: 2px solid var(--tint);
  font-size: 0.8rem;
  overflow-wrap: anywhere;
}

strong { font-weight: 600 }

p {
  margin: 0;
  color: var(--muted-foreground);
}

button.link {
  font: inherit;
  text-align: start;
  white-space: normal;
}
