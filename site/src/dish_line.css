.dish { display: flex; align-items: center; margin: 0.125rem -0.5rem }
.dish > .ghost { color: var(--muted-foreground) }

.pick {
  display: flex;
  flex: 1;
  align-items: center;
  gap: 0.5rem;
  min-width: 0;
  min-height: 2.375rem;
  padding: 0 0.375rem 0 0;
  border-radius: 0.5rem;
  text-align: start;
  cursor: grab;
  user-select: none;
}
.unclaimed .pick { background: var(--warning-soft) }
.pick:hover { background: var(--secondary) }
.pick[aria-pressed="true"] {
  background: var(--selected);
  box-shadow: inset 0 0 0 2px var(--primary);
}

.picture {
  display: grid;
  flex: none;
  place-items: center;
  align-self: stretch;
  width: 40px;
  margin-inline-end: -0.5rem;
  font-size: 1.25rem;
}
.name {
  flex: 1;
  padding-block: 0.25rem;
  font-weight: 500;
  line-height: 1.2;
  overflow-wrap: anywhere;
}
.price { min-width: 3.25rem; font-family: var(--font-figures); text-align: end }

.badges { display: flex }
.badges :global(.diner-badge) { width: 1.375rem; height: 1.375rem; font-size: 0.6875rem }

@media (width < 30rem) {
  .pick { font-size: 0.875rem }
  .sharers small { font-size: 0.75rem }
}

/* Four badges in a row would squeeze the dish's name. */
@media (width < 23rem) {
  .badges:has(> :global(:nth-child(4))) { display: grid; grid-template-columns: auto auto }
}
