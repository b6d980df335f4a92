.toolbar,
.buttons {
  display: flex;
  align-items: center;
}

.toolbar {
  flex-wrap: wrap;
  gap: 0.4rem 0.6rem;
}

.dates {
  flex: 1 1 16rem;
  justify-content: flex-end;
}

h2 {
  min-width: 11rem;
  margin: 0;
  font: 600 0.95rem var(--font-sans);
  font-variant-numeric: tabular-nums;
  text-align: center;
}

@media (width < 640px) {
  .segmented {
    width: 100%;
  }

  .segmented button {
    flex: 1;
    padding-inline: 0;
  }

  .dates {
    flex-basis: 14rem;
  }

  h2 {
    min-width: 0;
    font-size: 0.85rem;
  }
}
