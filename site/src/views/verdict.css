.period {
  display: flex;
  flex-wrap: wrap;
  gap: 0 0.9rem;
  color: var(--muted-foreground);
  font-size: 0.85rem;
}

.period button {
  font-size: inherit;
}

.period p {
  width: 100%;
}

.period b {
  color: var(--foreground);
}

#headline {
  color: light-dark(#8f5200, var(--buildup));
  font: 700 1.6rem/1.15 var(--font-heading);
}

.budget {
  display: flex;
  align-items: center;
  gap: 0.5rem;
  color: var(--muted-foreground);
  font-size: 0.85rem;
}
