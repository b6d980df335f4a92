.plot {
  position: relative;
  height: 100%;
}

svg {
  position: absolute;
  width: 100%;
  height: 100%;
}

/* A paler color would pass for a measured lane that's dimmed, but stripes show through any shade. */
.estimated {
  mask-image: repeating-linear-gradient(135deg, black 0 25%, rgb(0 0 0 / 20%) 25% 50%);
  mask-size: 7px 7px;
}

path {
  fill: var(--layer);
}
