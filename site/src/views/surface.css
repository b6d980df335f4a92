.surface {
  position: relative;
  margin-left: var(--gutter);
  cursor: crosshair;
  touch-action: pan-y;
  user-select: none;
  -webkit-user-select: none;
}

.shade {
  position: absolute;
  inset-block: 0;
  background: color-mix(in srgb, var(--night) 62%, transparent);
  pointer-events: none;
}

/* A printer loses the palest tints, such as those under both shades. */
@media print {
  .shade {
    opacity: 0.8;
  }
}

.before {
  left: 0;
  box-shadow: inset -1px 0 var(--foreground);
}

.after {
  right: 0;
  box-shadow: inset 1px 0 var(--foreground);
}

.cursor {
  position: absolute;
  inset-block: 0;
  border-left: 1px solid rgb(255 255 255 / 45%);
  pointer-events: none;
}
