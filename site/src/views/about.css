.about {
  width: min(44rem, 100vw - 2rem);
  max-width: none;
  background: var(--panel);
  font-size: 0.92rem;
}

header {
  display: flex;
  align-items: center;
  justify-content: space-between;
}

h2 {
  margin: 0;
  font: 700 1.6rem var(--font-heading);
}

.layer {
  padding-left: 0.7rem;
  border-left: 6px solid var(--layer);
}
