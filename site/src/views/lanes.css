.ruler {
  position: sticky;
  top: 0;
  z-index: 3;
  padding-top: 0.5rem;
  background: var(--night);
}

.scales {
  position: relative;
  color: var(--muted-foreground);
  font-size: 0.72rem;
}

#scale {
  position: absolute;
  margin: 0;
  font-size: 0.68rem;
  line-height: 1.25;
}

.axis {
  position: relative;
  height: 1.2rem;
  margin-left: var(--gutter);
  overflow: hidden;
}

.axis span {
  position: absolute;
  bottom: 0;
  padding: 0 0 2px 4px;
  border-left: 1px solid var(--rule);
  white-space: nowrap;
}

.axis .date {
  color: var(--foreground);
}

.group {
  position: relative;
  padding-block: 3px 4px;
}

.group::before {
  content: "";
  position: absolute;
  inset: 0 0 auto calc(-1 * var(--gutter));
  border-top: 1px solid var(--rule);
}

h3 {
  position: absolute;
  top: 8px;
  left: calc(-1 * var(--gutter));
  width: calc(var(--gutter) - 1.6rem);
  margin: 0;
  font: 600 0.9rem/1.25 var(--font-sans);
}

h3 small {
  display: block;
  margin-bottom: 0.4rem;
  color: var(--muted-foreground);
  font-size: 0.7rem;
  font-weight: 400;
}

.lane {
  position: relative;
  height: var(--lane-height);
  padding-top: 1px;
}

.lane:hover {
  background: var(--panel);
}

.lane.open {
  height: auto;
  margin-block: 4px;
}

.lane > button.plain {
  position: absolute;
  top: 0;
  right: 100%;
  width: 1.5rem;
  height: var(--lane-height);
  min-height: 0;
  justify-content: center;
  color: var(--muted-foreground);
  font-size: 0.7rem;
  text-align: center;
  cursor: pointer;
}

.lane:is(:hover, .open) > button.plain {
  color: var(--foreground);
  font-weight: 700;
}

@media print {
  .ruler {
    position: relative;
  }

  .group {
    break-inside: avoid;
  }
}

/* A phone has no room for names beside the lanes, so they go above. */
@media (width < 640px) {
  #scale {
    position: static;
    margin-bottom: 0.2rem;
  }

  #scale span {
    margin-left: 0.6rem;
  }

  #scale br,
  .axis .at-edge,
  .axis span:nth-child(even) {
    display: none;
  }

  /* There they stand in front of the shades, and their background hides a selection's edges. */
  h3 {
    position: relative;
    inset: auto;
    z-index: 2;
    display: flex;
    align-items: center;
    gap: 0.5rem;
    width: auto;
    padding-top: 0.3rem;
    background: var(--night);
  }

  h3 small {
    flex: 1;
    margin: 0;
  }
}
