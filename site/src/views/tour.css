.tour {
  display: flex;
  flex-wrap: wrap;
  align-items: center;
  gap: 0.2rem 0;
  margin-bottom: 0.5rem;
  padding-left: var(--gutter);
}

span {
  width: var(--gutter);
  margin-left: calc(-1 * var(--gutter));
  font-size: 0.9rem;
  font-weight: 600;
}

button {
  margin-right: 0.4rem;
  border: 1px solid var(--rule);
  border-radius: 1rem;
  background: none;
}

button:hover,
button[aria-current="true"] {
  border-color: var(--primary);
  background: var(--muted);
}

p {
  width: 100%;
  margin: 0;
  color: var(--muted-foreground);
  font-size: 0.8rem;
}

.tour:has([aria-current="true"]) p {
  color: var(--foreground);
}

@media (width < 640px) {
  .tour {
    row-gap: 0.4rem;
    padding: 0;
  }

  span {
    width: 100%;
    margin: 0;
  }
}
