.legend {
  display: grid;
  grid-template-columns: repeat(4, auto);
  gap: 0.2rem 0.4rem;
}

button.plain {
  display: grid;
  justify-content: start;
  gap: 0;
  min-width: 8.6rem;
  padding: 0.25rem 0.6rem 0.3rem;
  border: 1px solid var(--rule);
  border-left: 6px solid var(--layer);
  border-radius: 5px;
  background: var(--panel);
  font-size: 0.82rem;
  line-height: 1.25;
  text-align: left;
  cursor: pointer;
}

button.plain:hover {
  border-color: var(--layer);
}

button.plain[aria-pressed="false"] {
  border-left-color: color-mix(in srgb, var(--layer) 30%, var(--night));
  background: none;
  color: var(--muted-foreground);
}

[aria-pressed="false"] b {
  text-decoration: line-through;
}

small,
p {
  color: var(--muted-foreground);
  font-size: 0.72rem;
}

p {
  grid-column: 1 / -1;
  margin: 0;
  text-align: right;
}

@media (width < 640px) {
  .legend {
    grid-template-columns: 1fr 1fr;
    gap: 0.4rem;
  }
}
