@import "stet/look";

@palette { color: #17666b; gray: warm }

/* Each view's own styles are beside it, in src/views. These are the colors and parts they share. */
:root {
  --font-size: 14px;
  --font-heading: "Iowan Old Style", "Palatino Linotype", Palatino, Georgia, "Liberation Serif", serif;
  --radius: 8px;

  --paper: light-dark(#f7f4ec, #171614);
  --short: light-dark(#b53d1c, #ff9b7d);
  --short-wash: light-dark(#fbe9e1, #43231a);
  --met: light-dark(#25713f, #7fd19a);

  --housing: light-dark(#f3d98f, #7d6a35);
  --roofs: conic-gradient(from 90deg at 3px 3px, light-dark(#a8602a4d, #f3c98f38) 90deg, transparent 0);
  --roads: light-dark(#b9b6ad, #55534e);
  --amenities: light-dark(#2c8c8c, #45b0ae);
  --unassigned: light-dark(#e9efdc, #343b2d);
}

[data-use="housing"] { --tint: var(--housing) }
[data-use="roads"] { --tint: var(--roads) }
[data-use="amenities"] { --tint: var(--amenities) }
[data-use="unassigned"] { --tint: var(--unassigned) }

[data-category] { --tint: light-dark(#6d6a62, #aaa69c) }
[data-category="school"] { --tint: light-dark(#3566b8, #7fa8ee) }
[data-category="park"] { --tint: light-dark(#36853f, #72c47c) }
[data-category="clinic"] { --tint: light-dark(#c23b5c, #f088a1) }
[data-category="civic"] { --tint: light-dark(#8050b0, #bb97e3) }

h1, h2, dialog h2 { font-family: var(--font-heading) }

/* A tall dialog scrolls to the button that has the focus, which would otherwise touch its edge. */
dialog { scroll-padding-block: 2rem }

.eyebrow {
  margin: 0;
  color: var(--muted-foreground);
  font: 600 0.75rem / 1.3 var(--font-sans);
  letter-spacing: 0.06em;
  text-transform: uppercase;
}

.short { color: var(--short) }
.met { color: var(--met) }

.swatch {
  display: inline-block;
  flex: none;
  width: 0.75rem;
  height: 0.75rem;
  border-radius: 3px;
  background: var(--tint);
  box-shadow: inset 0 0 0 1px #0002;
}

.with-emblem {
  display: inline-flex;
  align-items: center;
  gap: 0.6rem;
}

/* A screen that's read from top to bottom. */
.document {
  display: grid;
  grid-template-columns: minmax(0, 1fr);
  gap: 1.25rem;
  max-width: 68rem;
  margin-inline: auto;
  padding: 1rem 1.25rem 3rem;
}

.document > header {
  display: flex;
  flex-wrap: wrap;
  align-items: end;
  justify-content: space-between;
  gap: 0.5rem 1rem;
}

.document h1 { font-size: 1.9rem }

.document :is(h1, h2, p) { margin: 0 }

.panel {
  padding: 0.75rem 1rem;
  border: 1px solid var(--border);
  border-radius: var(--radius);
  background: var(--background);
}
