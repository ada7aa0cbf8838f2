dl, dd { margin: 0 }

dl > div { display: block }

dt, .figures dd {
  color: var(--muted-foreground);
  font-size: 0.85rem;
}

.figures {
  display: grid;
  grid-template-columns: repeat(3, auto);
  gap: 0 1rem;
}

.figures .value {
  color: var(--foreground);
  font: 600 clamp(1.25rem, 5vw, 1.75rem) / 1.2 var(--font-heading);
  font-variant-numeric: lining-nums tabular-nums;
}

.figures .short { color: var(--short) }
.figures .met { color: var(--met) }

.bar {
  display: flex;
  height: 0.7rem;
  margin-bottom: 0.5rem;
  overflow: hidden;
  border: 1px solid var(--border);
  border-radius: 1rem;
}

.bar span {
  background: var(--tint);
  transition: width 0.4s;
}

.sum {
  display: flex;
  flex-wrap: wrap;
  justify-content: space-between;
  gap: 0.4rem 0.75rem;
}

.sum dt {
  display: flex;
  align-items: center;
  gap: 0.35rem;
}

.sum dd {
  font-weight: 600;
  font-variant-numeric: tabular-nums;
}

.sum small {
  color: var(--muted-foreground);
  font-weight: 400;
}

.sum > div + div dd::before {
  content: "+ " / "";
  color: var(--muted-foreground);
  font-weight: 400;
}

.sum > div:last-child dd::before { content: "= " / "" }

@container screen (max-width: 520px) {
  .sum {
    display: grid;
    grid-template-columns: repeat(3, auto);
  }
}
