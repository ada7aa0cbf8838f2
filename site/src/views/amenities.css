.level {
  display: grid;
  grid-template-columns: minmax(0, 1fr);
  gap: 0.4rem;
}

.amenity {
  padding: 0.55rem 0.7rem 0.7rem;
  border: 1px solid var(--border);
  border-radius: var(--radius);
  background: var(--card);
}

.higher .amenity {
  border-style: dashed;
  background: none;
}

.amenity.open {
  border-color: var(--tint);
  box-shadow: 0 0 0 1px var(--tint);
}

.top {
  display: flex;
  align-items: center;
  gap: 0.6rem;
  width: 100%;
  cursor: pointer;
  text-align: start;
}

.name {
  flex: 1;
  min-width: 0;
  overflow-wrap: anywhere;
}

.name, .verdict {
  font-weight: 600;
  line-height: 1.3;
}

.verdict {
  text-align: end;
  white-space: nowrap;
}

small {
  display: block;
  color: var(--muted-foreground);
  font-size: 0.8rem;
  font-weight: 400;
}

small.short { color: var(--short) }

.chevron {
  color: var(--muted-foreground);
  transition: rotate 0.2s;
}

.open .chevron { rotate: 180deg }

.coverage {
  display: flex;
  height: 0.45rem;
  margin-top: 0.5rem;
  overflow: hidden;
  border-radius: 1rem;
  background: color-mix(in srgb, var(--foreground) 9%, transparent);
}

.coverage span { transition: width 0.4s }

.existing { background: var(--tint) }

.reserved { background: repeating-linear-gradient(120deg, var(--tint) 0 2px, transparent 0 5px) }

.served {
  display: flex;
  justify-content: space-between;
  gap: 0.5rem;
  margin: 0.6rem 0;
}

.served > div { display: block }

.served dt, .note {
  color: var(--muted-foreground);
  font-size: 0.8rem;
}

.served dd {
  margin: 0;
  font-weight: 600;
}

.catchments {
  margin: 0;
  padding: 0;
  list-style: none;
}

.catchments li {
  display: flex;
  flex-wrap: wrap;
  align-items: center;
  gap: 0.35rem 0.5rem;
  margin: 0;
  padding: 0.35rem 0;
  border-top: 1px solid var(--border);
}

.catchments .name { font-weight: 400 }

.unbroken { white-space: nowrap }

.note { margin: 0.4rem 0 0 }
