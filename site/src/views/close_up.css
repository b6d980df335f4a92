.close-up {
  padding-bottom: 0.5rem;
  background: var(--panel);
}

.rows {
  display: flex;
  flex-direction: column;
  height: 20.5rem;
}

/* This stays bright and can be pressed when the lanes are dimmed round a selection. */
header {
  position: relative;
  z-index: 2;
  display: flex;
  flex-wrap: wrap;
  align-items: center;
  gap: 0.3rem;
  padding: 0.3rem 0.3rem 0.3rem 0.6rem;
  background: var(--muted);
  cursor: auto;
}

h4 {
  flex: 1 1 8rem;
  margin: 0;
  font: 600 0.95rem var(--font-sans);
}

small,
p,
ul {
  color: var(--muted-foreground);
  font-size: 0.78rem;
  font-weight: 400;
}

p,
ul {
  position: relative;
  z-index: 2;
  margin: 0.3rem 0.6rem 0;
}

ul {
  padding-left: 0.5rem;
  border-left: 3px solid var(--layer);
  list-style: none;
}

b {
  color: var(--foreground);
}

.chart {
  flex-basis: 0;
  min-height: 0;
}
