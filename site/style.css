@import "stet/look";

/* Controls are the color of ice, which leaves the warm colors to mean smoke. */
@palette { color: #a9c2ee; gray: cool }

/* The page is dark on any screen, since its subject is smoke on a winter night. The light colors
   are for paper. */
:root {
  color-scheme: dark;
  --font-size: 15px;
  --font-heading: "Iowan Old Style", "Palatino Linotype", Georgia, "Liberation Serif", serif;
  --night: light-dark(white, #0c111c);
  --panel: light-dark(#f5f7fa, #141b2a);
  --rule: light-dark(#c3cad8, #2a344a);
  --haze: #5d7399;
  --buildup: light-dark(#e8900c, #f5a742);
  --plume: #ff4f81;
  --unsplit: #3f8f86;
  --gutter: 7.4rem;
  --lane-height: clamp(21px, (100vh - 290px) / 30, 32px);
}

body,
.page.dark {
  background: var(--night);
}

.dark {
  --background: var(--night);
  --muted: light-dark(#e4e8f0, #222c41);
  --secondary: light-dark(#d3daea, #334060);
  --accent: light-dark(#d3daea, #334060);
  --border: var(--rule);
  --muted-foreground: light-dark(#4a5468, #9faac0);
  --popover: var(--panel);
  --card: var(--panel);
}

/* Anything that stands for a layer takes its color from one of these. */
.haze { --layer: var(--haze) }
.buildup { --layer: var(--buildup) }
.plume { --layer: var(--plume) }
.unsplit { --layer: var(--unsplit) }

.panel {
  display: grid;
  grid-template-columns: minmax(0, 1fr);
  gap: 0.55rem;
  padding: 0.9rem 1rem;
  border-radius: 10px;
  background: var(--panel);
}

.panel :is(h2, p) {
  margin: 0;
}

.panel hgroup h2 {
  font: 700 1.2rem var(--font-heading);
}

.panel hgroup p {
  color: var(--muted-foreground);
  font-size: 0.85rem;
}

.segmented {
  background: var(--muted);
}

@media (width < 640px) {
  :root {
    --gutter: 1.5rem;
  }
}

/* The marks, the bars and the shades are backgrounds, so those are always printed. */
@media print {
  :root {
    background: none;
    color-scheme: light;
    print-color-adjust: exact;
  }

  .panel {
    break-inside: avoid;
  }
}

@media (prefers-reduced-motion: reduce) {
  * {
    transition: none !important;
  }
}
