:global(#card) {
  pointer-events: none;
}

.lines {
  display: grid;
  gap: 0.15rem;
  width: 14.5rem;
  padding: 0.5rem 0.65rem;
  border: 1px solid var(--rule);
  border-radius: 8px;
  background: var(--panel);
  box-shadow: 0 6px 24px rgb(0 0 0 / 60%);
  color: var(--muted-foreground);
  font-size: 0.8rem;
  font-variant-numeric: tabular-nums;
}

p {
  margin: 0;
}

b {
  color: var(--foreground);
}

span {
  display: flex;
  justify-content: space-between;
}

.part {
  padding-left: 0.4rem;
  border-left: 6px solid var(--layer);
}

.sum {
  margin-top: 0.15rem;
  padding-top: 0.2rem;
  border-top: 1px solid var(--rule);
}
