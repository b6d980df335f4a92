.tour {
  display: grid;
  grid-template-columns: var(--gutter) repeat(4, auto) 1fr;
  align-items: center;
  gap: 0.2rem 0;
  margin-bottom: 0.5rem;
}

span {
  font-size: 0.9rem;
  font-weight: 600;
}

button {
  margin-right: 0.4rem;
  border: 1px solid var(--rule);
  border-radius: 1rem;
  background: none;
}

button:hover,
button[aria-current="true"] {
  border-color: var(--primary);
  background: var(--muted);
}

p {
  grid-column: 2 / -1;
  margin: 0;
  color: var(--muted-foreground);
  font-size: 0.8rem;
}

.tour:has([aria-current="true"]) p {
  color: var(--foreground);
}
