.repayments { display: grid; grid-template-columns: auto 1fr auto 1fr auto; margin: 0; padding: 0 }

li {
  display: grid;
  grid-column: 1 / -1;
  grid-template-columns: subgrid;
  align-items: center;
  gap: 0.75rem;
  margin: 0;
  padding: 0.4375rem 0;
  border-bottom: 1px solid var(--border);
  font-size: 1rem;
}

/* A finger can land a little beside the checkbox. */
.box { display: flex; margin: -0.4375rem -0.75rem; padding: 0.625rem 0.75rem }
.box input { margin: 0 }
.ticked { color: var(--muted-foreground) }
.ticked :is(.name, .figure) { text-decoration: line-through }

.party { display: flex; align-items: center; gap: 0.5rem; overflow-wrap: anywhere }
.outsider { background: var(--warning-soft); color: var(--warning) }
.arrow { display: flex; padding-inline-end: min(1rem, 1vw); color: var(--muted-foreground) }
.figure { text-align: end }
.status { margin: 0.875rem 0 0 }

@media (width < 30rem) {
  .repayments { grid-template-columns: max-content auto max-content auto max-content }
  .party :global(:is(.diner-badge, .outsider)) { display: none }
}
