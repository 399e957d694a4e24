.measures { grid-template-columns: repeat(5, 1fr) }
.rates { grid-template-columns: repeat(4, 1fr) }

/* "No minimum" stands beside a row for each unit. */
.minimums { grid-template-columns: 0.8fr repeat(4, 1fr) }
.minimums > :global(:first-child) { grid-row: span 3 }

@media (max-width: 34rem) {
  .measures { grid-template-columns: repeat(3, 1fr) }
  .minimums { grid-template-columns: repeat(4, 1fr) }
  .minimums > :global(:first-child) { grid-area: auto / span 4 }
}
