.remark {
  padding-left: 0.6rem;
  border-left: 3px solid var(--layer);
  font-size: 0.85rem;
}
