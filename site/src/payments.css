.who {
  display: flex;
  align-items: center;
  gap: 0.5rem;
  font-weight: 500;
  overflow-wrap: anywhere;
  white-space: normal;
}

.paid { display: flex; align-items: center; justify-content: end; gap: 0.25rem }
.paid :global(input) { width: 6rem }
.paid button { color: var(--primary-text) }
.paid button:disabled { opacity: 0 }

.payments :global(tr) { --row-background: var(--paper) }
.payments :global(td) { height: auto; padding-block: 0.3125rem }

/* The table clips whatever sticks out of it, so this leaves room for a field's focus ring. */
.payments :global(:is(td, th):last-child) { padding-inline-end: 0.25rem }

.shortfall { display: flex; flex-wrap: wrap; gap: 0.25rem 0.75rem; margin: 0.875rem 0 0 }

@media (width < 30rem) {
  .who :global(.diner-badge) { display: none }
  .paid :global(input) { width: 5.25rem }
  .payments :global(:is(td, th)) { padding-inline: 0.25rem }
}
