.housing, .site, .unassigned {
  position: absolute;
  overflow: hidden;
  transition: left 0.4s, top 0.4s, width 0.4s, height 0.4s, background-color 0.3s, opacity 0.3s;
}

/* Homes that are built have solid roofs, and those that are only planned are a grid of plots. */
.housing {
  --line: light-dark(#0000000f, #ffffff12);
  border-radius: 3px;
  background-color: var(--housing);
  background-image: linear-gradient(var(--line) 1px, transparent 0), linear-gradient(90deg, var(--line) 1px, transparent 0);
  background-size: 9px 9px;
}

.housing.built { background-image: var(--roofs) }

.unassigned { background: var(--unassigned) }

.site {
  container-type: size;
  display: grid;
  place-items: center;
  background: var(--tint);
  box-shadow: inset 0 0 0 0.5px var(--background);
  color: var(--background);
}

.site[data-status="reserved"] {
  background: color-mix(in srgb, var(--tint) 20%, var(--background));
  outline: 1.5px dashed var(--tint);
  outline-offset: -1.5px;
  color: var(--tint);
}

.site.faded { --tint: light-dark(#d3d0c8, #4a4843) }

.site :global(svg) {
  width: min(68cqmin, 26px);
  height: min(68cqmin, 26px);
}

.name {
  position: absolute;
  top: 3px;
  left: 3px;
  max-width: calc(100% - 6px);
  padding: 0 4px;
  overflow: hidden;
  border-radius: 3px;
  background: color-mix(in srgb, var(--background) 80%, transparent);
  font-size: 11px;
  font-weight: 650;
  line-height: 16px;
  text-overflow: ellipsis;
  white-space: nowrap;
}

@media (prefers-reduced-motion: reduce) {
  .housing, .site, .unassigned { transition: none }
}
