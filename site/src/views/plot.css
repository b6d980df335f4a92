.plot {
  display: block;
  width: 100%;
  height: 100%;
}

path {
  fill: var(--layer);
}
