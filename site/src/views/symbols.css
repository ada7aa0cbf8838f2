.emblem {
  display: inline-grid;
  flex: none;
  place-items: center;
  width: 1.9rem;
  height: 1.9rem;
  border-radius: 0.5rem;
  background: color-mix(in srgb, var(--tint) 15%, transparent);
  color: var(--tint);
  vertical-align: middle;
}
