#ranked-period {
  color: var(--muted-foreground);
  font-size: 0.85rem;
}

#ranked-period b {
  color: var(--foreground);
}

#headline {
  color: var(--buildup);
  font-size: 1.5rem;
  line-height: 1.15;
}

.budget {
  display: flex;
  align-items: center;
  gap: 0.5rem;
  color: var(--muted-foreground);
  font-size: 0.85rem;
}

.remark {
  padding-left: 0.6rem;
  border-left: 3px solid var(--layer);
  font-size: 0.85rem;
}
