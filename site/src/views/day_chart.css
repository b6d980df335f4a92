.rows {
  display: grid;
  grid-template-columns: 7.6rem minmax(0, 1fr);
  gap: 0.5rem;
  --row: 1.3rem;
}

.scores {
  margin: 0;
  padding: 2px 0;
  font-size: 0.8rem;
  font-variant-numeric: tabular-nums;
  line-height: var(--row);
  white-space: nowrap;
}

.scores li {
  display: flex;
  justify-content: space-between;
  margin: 0;
}

.days {
  display: flex;
  padding: 2px;
  overflow-x: auto;
}

button.plain {
  display: grid;
  flex: 1 0 5px;
  grid-template: repeat(6, var(--row)) auto / minmax(0, 1fr);
  align-items: center;
  gap: 0;
  min-width: 0;
  padding: 0 1px 0 0;
  border-radius: 0;
  cursor: pointer;
}

button.plain:is(:hover, :focus-visible) {
  z-index: 1;
  outline: 2px solid var(--foreground);
  outline-offset: 0;
}

small {
  height: 1.1rem;
  padding-left: 3px;
  border-left: 1px solid var(--muted-foreground);
  color: var(--muted-foreground);
  font-size: 0.7rem;
  white-space: nowrap;
  pointer-events: none;
}

/* The three marks differ in shape as well as in color. */
.mark {
  height: 1.05rem;
}

.paid {
  background: var(--buildup);
}

.unpaid {
  height: 0.25rem;
  background: var(--haze);
}

.unranked {
  background: repeating-linear-gradient(-45deg, var(--unsplit) 0 3px, var(--night) 3px 4.5px);
}

.key,
#noticed-day {
  color: var(--muted-foreground);
  font-size: 0.8rem;
}

.key,
.key > span {
  display: flex;
  align-items: center;
  gap: 0.3rem;
}

.key {
  gap: 1rem;
}

.key .mark {
  width: 0.8rem;
}

/* A finger needs wider days, so they scroll. */
@media (width < 640px), (pointer: coarse) {
  button.plain {
    flex-basis: 24px;
  }
}

/* Paper can't scroll, so there they all have to fit. */
@media print {
  button.plain {
    flex-basis: 0;
  }
}

/* A phone has no room for names beside the rows, so they go above. */
@media (width < 640px) {
  .rows {
    grid-template-columns: minmax(0, 1fr);
  }

  .scores,
  .days {
    grid-area: 1 / 1;
  }

  .scores {
    pointer-events: none;
  }

  .scores li {
    margin-bottom: var(--row);
  }

  button.plain {
    gap: var(--row);
    padding-top: var(--row);
  }

  small {
    margin-top: calc(-1 * var(--row));
  }
}
