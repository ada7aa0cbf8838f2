.app {
  display: flex;
  flex-direction: column;
  height: 100dvh;
}

.top-bar {
  display: flex;
  align-items: center;
  gap: 0 1.5rem;
  padding: 0.4rem 0.75rem 0.4rem 1rem;
  border-bottom: 1px solid var(--border);
}

.title {
  display: flex;
  align-items: center;
  gap: 0.6rem;
  font: 600 1.1rem var(--font-heading);
}

.title img { width: 1.75rem }

.screen-tabs {
  flex: none;
  align-self: stretch;
  margin: -0.4rem 0;
  border: 0;
  box-shadow: none;
}

.alert { margin: 0.5rem }

.body {
  flex: 1;
  min-height: 0;
}

main {
  container: screen / inline-size;
  height: 100%;
  overflow-y: auto;
  background: var(--paper);
}

.screen {
  height: 100%;
  margin: 0;
  padding: 0;
}

.drawer {
  width: min(21rem, 88vw);
  padding: 0;
}

@media (max-width: 1040px) {
  .title span { font-size: 0.9rem }
}

@media (max-width: 859px) {
  .top-bar {
    display: grid;
    grid-template-columns: minmax(0, 1fr) auto auto;
    gap: 0.3rem 0.25rem;
    padding-bottom: 0;
  }

  .title {
    gap: 0.4rem;
    line-height: 1.1;
  }

  .screen-tabs {
    grid-area: 2 / 1 / auto / span 2;
    margin: 0;
  }

  .top-bar > :global(.tools) { grid-column: span 2 }

  .top-bar :global(.tools > button) { padding-inline: 0.5rem }
}

/* On paper there's only the screen itself, which runs on over as many sheets as it needs. */
@media print {
  .top-bar, .body :global(:is([role="separator"], :has(.outline):not(:has(main)))) { display: none !important }

  .app, .body, .body :global(:has(main)), main, .screen {
    display: block !important;
    height: auto !important;
    overflow: visible !important;
    background: none;
    print-color-adjust: exact;
  }
}
