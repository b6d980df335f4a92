.hour-chart {
  border: 0;
  background: none;
  font-size: 0.75rem;
  font-variant-numeric: tabular-nums;
  --row-background: var(--panel);
}

/* The columns are equally wide, so that all the bars are on one scale. */
.hour-chart :global(table) {
  width: 100%;
  table-layout: fixed;
  font-size: inherit;
}

.hour-chart :global(th),
.hour-chart :global(td) {
  height: 1.15rem;
  padding: 0 0.4rem 0 0;
  border: 0;
  background: none;
  box-shadow: none;
  font-size: inherit;
  line-height: 1.15rem;
}

.hour-chart :global(thead th) {
  height: 1.6rem;
}

.hour-chart :global(tr > :first-child) {
  width: 3.6rem;
}

.hour,
.figure {
  position: relative;
  display: block;
  padding-left: 0.3rem;
  color: var(--muted-foreground);
  isolation: isolate;
}

.hour {
  border-left: 3px solid transparent;
}

.marked {
  border-color: light-dark(var(--primary-text), var(--primary));
  color: var(--foreground);
}

.bar {
  position: absolute;
  inset: 0 auto 0 0;
  z-index: -1;
  background: color-mix(in srgb, var(--buildup) 20%, var(--panel));
}

.marked .bar {
  background: color-mix(in srgb, var(--buildup) 50%, var(--panel));
}

.unsplit {
  margin-block: 1px;
  background: color-mix(in srgb, var(--layer) 55%, var(--night));
  color: var(--foreground);
  line-height: 1rem;
}

@media (width < 640px) {
  .panel {
    padding-inline: 0.6rem;
  }

  .hour-chart {
    font-size: 0.7rem;
  }

  .hour-chart :global(th),
  .hour-chart :global(td) {
    padding-right: 2px;
  }

  .hour-chart :global(tr > :first-child) {
    width: 2.8rem;
  }

  .hour-chart :global(thead th),
  .unsplit {
    padding: 0;
    font-size: 0.6rem;
  }
}
