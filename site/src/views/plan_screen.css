.area, aside {
  display: flex;
  flex-direction: column;
  gap: 0.9rem;
  min-width: 0;
  padding: 1rem 1.25rem;
}

.welcome {
  margin: 0;
  color: var(--muted-foreground);
}

/* With room for two columns, the map fills the window and only the amenities scroll. */
@container screen (min-width: 840px) {
  .plan-screen {
    display: grid;
    grid-template: minmax(0, 1fr) / minmax(0, 1fr) clamp(340px, 33%, 440px);
    height: 100%;
  }

  .plan-screen > * { overflow-y: auto }

  aside { padding-inline-start: 0.25rem }
}
