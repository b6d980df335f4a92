.ranking {
  border: 0;
  background: none;
  font-size: 0.87rem;
  --row-background: var(--panel);
}

.ranking :global(th),
.ranking :global(td) {
  height: 2rem;
  padding: 0 0.35rem;
  border-color: var(--rule);
  background: none;
}

.ranking :global(th) {
  border-inline: 0;
  box-shadow: none;
  font-size: 0.72rem;
}

.ranking :global(tr > :first-child) {
  padding-left: 0;
  text-align: left;
}

.place {
  display: inline-grid;
  place-items: center;
  width: 1.45rem;
  height: 1.45rem;
  border: 1px solid var(--rule);
  border-radius: 50%;
  font-size: 0.8rem;
  font-weight: 600;
}

.place.paid {
  border-color: var(--buildup);
  background: var(--buildup);
  color: light-dark(var(--foreground), var(--night));
}

.amount {
  display: flex;
  align-items: center;
  gap: 0.3rem;
}

.amount b {
  width: 2.7rem;
  text-align: right;
}

.track {
  flex: 1;
  min-width: 3rem;
}

.track span {
  display: block;
  height: 0.5rem;
  border-radius: 2px;
  background: var(--buildup);
  transition: width 0.2s;
}

@media (width < 640px) {
  .track {
    min-width: 1rem;
  }
}
