header {
  display: flex;
  align-items: center;
  justify-content: space-between;
  gap: 0.5rem;
}

p { margin: 0.4rem 0 0 }

ul {
  margin: 0;
  padding: 0;
  list-style: none;
}

li {
  display: flex;
  align-items: center;
  gap: 0.6rem;
  margin: 0;
  padding: 0.45rem 0;
}

li + li { border-top: 1px solid var(--border) }

.site-name {
  flex: 1;
  min-width: 0;
  font-weight: 600;
  line-height: 1.3;
  overflow-wrap: anywhere;
}

small {
  display: block;
  color: var(--muted-foreground);
  font-size: 0.8rem;
  font-weight: 400;
}
