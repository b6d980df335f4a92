.close-up {
  display: flex;
  flex-direction: column;
  height: 21rem;
  padding-bottom: 0.5rem;
  background: var(--panel);
}

/* This stays bright and can be pressed when the lanes are dimmed round a selection. */
header {
  position: relative;
  z-index: 2;
  display: flex;
  flex-wrap: wrap;
  align-items: center;
  gap: 0.3rem;
  padding: 0.3rem 0.3rem 0.3rem 0.6rem;
  background: var(--muted);
  cursor: auto;
}

h4 {
  flex: 1 1 8rem;
  margin: 0;
  font: 600 0.95rem var(--font-sans);
}

small,
p {
  color: var(--muted-foreground);
  font-size: 0.78rem;
  font-weight: 400;
}

p {
  position: relative;
  z-index: 2;
  margin: 0.3rem 0.6rem 0;
}

b {
  color: var(--foreground);
}

.chart {
  flex-basis: 0;
  min-height: 0;
}
