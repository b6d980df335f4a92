.overview {
  display: grid;
  grid-template-columns: var(--gutter) minmax(0, 1fr);
  align-items: center;
  margin-top: 0.5rem;
}

p {
  margin: 0;
  font: 600 0.9rem/1.25 var(--font-sans);
}

small {
  display: block;
  color: var(--muted-foreground);
  font-size: 0.7rem;
  font-weight: 400;
}

.strip {
  position: relative;
  height: 2.5rem;
  overflow: hidden;
  border-radius: 4px;
  background: var(--panel);
  cursor: pointer;
  touch-action: pan-y;
  user-select: none;
  -webkit-user-select: none;
}

.window {
  position: absolute;
  inset-block: 0;
  min-width: 4px;
  border: 1px solid var(--foreground);
  border-radius: 4px;
  box-shadow: 0 0 0 100vw color-mix(in srgb, var(--night) 55%, transparent);
  cursor: grab;
}

@media (width < 640px) {
  .overview {
    display: block;
  }

  p {
    display: none;
  }
}
