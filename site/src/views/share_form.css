.share-rows {
  display: grid;
  grid-template-columns: minmax(0, 1fr) 6.5rem auto;
  align-items: end;
  gap: 0.5rem;
}

.share-rows:empty { display: none }

p { margin: 0 }

input, select {
  width: 100%;
  min-width: 0;
}

#add-share { justify-self: start }

.forecast {
  display: grid;
  gap: 0.3rem;
  margin: 0;
  padding: 0.6rem 0.75rem;
  border-radius: var(--radius);
  background: var(--paper);
  list-style: none;
}

.forecast li { margin: 0 }

/* On a phone, an area's name needs the whole width. */
@media (max-width: 480px) {
  .share-rows { grid-template-columns: minmax(0, 1fr) auto }

  label:has(select) { grid-column: 1 / -1 }
}
