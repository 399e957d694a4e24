/* The three kinds of shot have the last row to themselves. */
.measures { grid-template-columns: repeat(3, minmax(0, 1fr)) }

.rates { grid-template-columns: repeat(4, 1fr) }

/* "No minimum" stands beside a row for each unit. */
.minimums { grid-template-columns: 0.8fr repeat(4, 1fr) }
.minimums > :global(:first-child) { grid-row: span 3 }

.records { grid-template-columns: repeat(2, 1fr) }

@container (width < 32rem) {
  .minimums { grid-template-columns: repeat(4, 1fr) }
  .minimums > :global(:first-child) { grid-area: auto / span 4 }
}
