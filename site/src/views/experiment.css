.stove {
  grid-template-columns: minmax(0, 1fr) auto;
  align-items: center;
  border: 1px solid var(--plume);
  font-size: 0.85rem;
}

button :global(svg) {
  color: var(--plume);
}

/* In one column the lanes are far from the verdict, so this stays in sight. */
@media screen and (width < 1000px) {
  .stove {
    position: fixed;
    inset: auto 0.6rem 0.6rem;
    z-index: 5;
  }
}
