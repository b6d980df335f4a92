.plot {
  position: relative;
  height: 100%;
}

svg {
  position: absolute;
  width: 100%;
  height: 100%;
}

/* A paler color would pass for a measured lane that's dimmed, but stripes show through any shade. */
.estimated {
  mask-image: repeating-linear-gradient(135deg, black 0 25%, rgb(0 0 0 / 10%) 25% 50%);
  mask-size: 8px 8px;
}

path {
  fill: var(--layer);
}

/* Stripes need room, but this is at least a dot, and stands in front of the shades. */
.underline {
  bottom: -1px;
  z-index: 1;
  height: 3px;
  pointer-events: none;
}

.underline path {
  stroke: var(--foreground);
  stroke-linecap: round;
  stroke-width: 3px;
  vector-effect: non-scaling-stroke;
}
