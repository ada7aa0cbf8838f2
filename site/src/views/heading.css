.heading {
  display: flex;
  flex-wrap: wrap;
  align-items: end;
  justify-content: space-between;
  gap: 0.5rem 1rem;
}

nav {
  display: flex;
  flex-wrap: wrap;
  align-items: baseline;
  gap: 0 0.4rem;
  color: var(--muted-foreground);
  font-size: 0.85rem;
  overflow-wrap: anywhere;
}

nav button { font-size: inherit }

h1 {
  margin: 0;
  font-size: 1.9rem;
  line-height: 1.15;
  overflow-wrap: anywhere;
}

.actions {
  display: flex;
  flex-wrap: wrap;
  gap: 0.4rem;
}

@media print {
  .actions { display: none }
}
