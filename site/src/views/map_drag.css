.drag-label {
  position: fixed;
  z-index: 10;
  display: grid;
  width: max-content;
  padding: 0.5rem 0.75rem;
  border: 1px solid var(--border);
  border-radius: var(--radius);
  background: var(--card);
  box-shadow: 0 6px 20px #0003;
  font-size: 0.9rem;
  pointer-events: none;
  translate: -50% calc(-100% - 14px);
}

.met, .short { font-weight: 600 }
