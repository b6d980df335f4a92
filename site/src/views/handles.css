/* A thumb points with its inner edge, so each sticks out past the lanes by its own width. */
.handles {
  position: relative;
  z-index: 1;
  margin: -0.3rem -16px -0.55rem calc(var(--gutter) - 16px);
}
