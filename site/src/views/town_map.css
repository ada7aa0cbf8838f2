figure {
  display: flex;
  flex: 1;
  flex-direction: column;
  gap: 0.3rem;
  margin: 0;
}

#map {
  position: relative;
  flex: 1 0 auto;
  min-height: 30rem;
  margin: -3px;
  user-select: none;
}

@container screen (min-width: 840px) {
  #map { min-height: 20rem }
}

.empty {
  height: 100%;
  margin: 0;
  align-content: center;
  border: 1.5px dashed var(--border);
  border-radius: var(--radius);
}

.shape {
  position: absolute;
  display: block;
  min-height: 0;
  padding: 0;
  overflow: hidden;
  border: 0;
  border-radius: 0;
  cursor: pointer;
  transition: left 0.4s, top 0.4s, width 0.4s, height 0.4s, opacity 0.2s;
}

.shape[data-level="sector"] {
  border-radius: 8px;
  background: light-dark(#e4dfd0, #2a2824);
}

.shape[data-level="neighborhood"] {
  border-radius: 5px;
  background: var(--background);
  box-shadow: 0 1px 2px #0003;
}

.shape[data-level="block"] { background: var(--roads) }

[data-state="short"], .lacking { --housing: light-dark(#f2a88f, #8a4431) }
[data-state="met"], .supplied { --housing: light-dark(#b9ddb6, #35603f) }
.lacking, .supplied { --tint: var(--housing) }

[data-state="short"] .balance { color: var(--short) }
[data-state="met"] .balance { color: var(--met) }

.shape:hover { filter: brightness(1.04) }

.shape[aria-current="true"] { outline: 2.5px solid var(--primary) }

.shape[aria-current="true"][data-level="block"] {
  z-index: 1;
  outline-offset: -2.5px;
}

.shape.lifted {
  cursor: grabbing;
  opacity: 0.45;
}

.shape.target { outline: 3px dashed var(--primary) }

.title {
  container-type: inline-size;
  position: absolute;
  inset: 0 6px auto;
  display: flex;
  align-items: center;
  gap: 6px;
  height: 23px;
  font-size: 12px;
  white-space: nowrap;
}

.name {
  overflow: hidden;
  font-weight: 650;
  text-overflow: ellipsis;
}

[data-level="sector"] .title { top: 2px }

[data-level="sector"] .name {
  font-size: 11px;
  letter-spacing: 0.07em;
  text-transform: uppercase;
}

.people {
  color: var(--muted-foreground);
  font-weight: 400;
}

@container (max-width: 130px) {
  .people, .balance { display: none }
}

figcaption {
  display: flex;
  flex-wrap: wrap;
  align-items: center;
  gap: 0 0.9rem;
  min-height: 1.6rem;
  color: var(--muted-foreground);
  font-size: 0.8rem;
}

figcaption button { font-size: inherit }

.key {
  display: flex;
  align-items: center;
  gap: 0.3rem;
}

.existing { --tint: var(--muted-foreground) }

.built { background: var(--roofs) 0 0 / 9px 9px var(--housing) }

.reserved {
  border: 1.5px dashed var(--muted-foreground);
  box-shadow: none;
}

.note { margin-inline-end: auto }

@media (prefers-reduced-motion: reduce) {
  .shape { transition: none }
}
