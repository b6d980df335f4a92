.hour-picker,
.ends {
  display: flex;
  align-items: center;
}

.hour-picker {
  flex-wrap: wrap;
  gap: 0.4rem 0;
  padding-left: var(--gutter);
}

.title {
  width: var(--gutter);
  margin-left: calc(-1 * var(--gutter));
  font-size: 0.9rem;
  font-weight: 600;
}

.segmented {
  margin-right: auto;
}

.segmented button {
  padding-inline: 0.45rem;
}

small {
  color: var(--muted-foreground);
  font-size: 0.7rem;
}

.ends {
  gap: 0.3rem;
  color: var(--muted-foreground);
  font-size: 0.85rem;
}

select {
  width: auto;
  color: var(--foreground);
}

@media (width < 1240px) {
  .segmented button {
    flex-direction: column;
    gap: 0;
    height: 2.5rem;
  }
}

/* In one column the hours stay with the answer, which comes first. */
@media (width < 1000px) {
  .hour-picker {
    order: -1;
  }
}

@media (width < 640px) {
  .hour-picker {
    padding: 0;
  }

  .title {
    flex: 1;
    margin: 0;
  }

  .segmented {
    order: 1;
    width: 100%;
  }

  .segmented button {
    flex: 1;
    padding-inline: 0;
  }
}
