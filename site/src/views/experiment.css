.stove {
  grid-template-columns: minmax(0, 1fr) auto;
  align-items: center;
  border: 1px solid var(--plume);
  font-size: 0.85rem;
}

button :global(svg) {
  color: var(--plume);
}
