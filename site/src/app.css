.page {
  max-width: 110rem;
  margin-inline: auto;
  padding: 1rem 1.5rem 2rem;
}

header {
  display: flex;
  flex-wrap: wrap;
  justify-content: space-between;
  gap: 0.6rem 1.5rem;
}

h1 {
  margin: 0;
  font-size: 1.9rem;
  line-height: 1.15;
}

hgroup p {
  margin: 0.15rem 0 0;
  color: var(--muted-foreground);
}

main {
  display: grid;
  grid-template-columns: minmax(0, 1fr) 25rem;
  grid-template-rows: auto auto 1fr;
  align-items: start;
  gap: 0.5rem 1.5rem;
  margin-top: 0.5rem;
}

/* The answer stays beside the lanes and the charts, and scrolls by itself if it's too tall. */
aside {
  position: sticky;
  top: 0.75rem;
  grid-area: 1 / 2 / span 3;
  max-height: calc(100vh - 1.5rem);
  overflow-y: auto;
  display: grid;
  grid-template-columns: minmax(0, 1fr);
  gap: 0.75rem;
}

.charts {
  display: grid;
  grid-template-columns: minmax(0, 1fr);
  gap: 0.75rem;
}

footer {
  display: flex;
  flex-wrap: wrap;
  justify-content: space-between;
  gap: 0.4rem;
}

@media print {
  aside {
    position: static;
    max-height: none;
    overflow-y: visible;
  }
}

/* An upright sheet has room for all the lanes under their time axis. */
@media print and (orientation: portrait) {
  section {
    break-inside: avoid;
  }
}

/* In one column the answer comes first, and the legend moves down to be beside the lanes. */
@media (width < 1000px) {
  .page {
    display: grid;
    grid-template-columns: minmax(0, 1fr);
    gap: 0.9rem;
    padding-inline: 1.1rem;
  }

  /* The stove's report is fixed to the bottom, where it would hide the last chart. */
  .page:has(:global(.stove)) {
    padding-bottom: 12rem;
  }

  header,
  main {
    display: contents;
  }

  hgroup,
  aside {
    position: static;
    order: -1;
  }

  aside {
    grid-area: auto;
    max-height: none;
    overflow-y: visible;
    width: min(100%, 34rem);
    margin-inline: auto;
  }
}
