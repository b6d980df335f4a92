/* It's night in the picture, even on paper. */
.valley {
  color-scheme: dark;
  display: block;
  width: calc(100% + 2rem);
  max-width: none;
  margin: -0.9rem -1rem 0;
  border-radius: 10px 10px 0 0;
}

.stars {
  stroke: #c9d6f2;
  stroke-linecap: round;
  stroke-width: 1.3;
}

.moon {
  fill: #dfe7f7;
}

.mountains {
  fill: #111a30;
}

.snow {
  fill: #222c41;
}

.haze,
.buildup {
  fill: var(--layer);
  transition: y 0.4s, ry 0.4s;
}

.haze {
  opacity: 0.6;
}

.buildup {
  opacity: 0.85;
}

.plume {
  fill: none;
  stroke: var(--layer);
  stroke-linecap: round;
  stroke-width: 2;
  vector-effect: non-scaling-stroke;
}

.felt {
  fill: #e9e6dd;
  stroke: #222c41;
  stroke-width: 0.6;
}

.door {
  fill: #c8501e;
}

text {
  fill: var(--muted-foreground);
  font-size: 10px;
  text-anchor: middle;
}

#hatching path {
  stroke: var(--unsplit);
  stroke-width: 2.5;
  opacity: 0.6;
}

.unsplit :is(path, circle) {
  fill: color-mix(in srgb, var(--layer) 55%, var(--night));
  stroke: var(--layer);
}

.unsplit path {
  stroke-dasharray: 4 3;
  stroke-width: 2;
}

.unsplit text {
  fill: var(--foreground);
  font-size: 15px;
  font-weight: 600;
}

.unsplit text.small {
  font-size: 8px;
}
