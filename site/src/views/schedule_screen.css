section {
  display: grid;
  grid-template-columns: minmax(0, 1fr);
  gap: 0.5rem;
}

h2 {
  font-size: 1.25rem;
  break-after: avoid;
}

span { display: inline-block }

.total { font-weight: 650 }

section :global(:is(tr, td)) {
  height: 2.1rem;
  padding-block: 0;
}

@media print {
  section :global(:is(th, td)) { font-size: 0.8rem }

  .panel {
    padding: 0;
    border: 0;
  }
}
