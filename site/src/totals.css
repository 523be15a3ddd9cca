.totals {
  display: grid;
  grid-template-columns: 1fr;
  gap: 0.375rem;
  margin: 0.875rem 0 0;
  padding-top: 0.75rem;
  border-top: var(--tear-line);
  outline: none;
}
.totals > div { display: flex; align-items: center; gap: 0.5rem }

dt { flex: 1; color: inherit }
dd { margin: 0 }

.add-discount { font-size: 0.8125rem }

.entry { display: flex; align-items: center; gap: 0.375rem }
.entry :global(input) { width: 5rem }
.sum { min-width: 4.5rem; font-family: var(--font-figures); text-align: end }

.total { margin-top: 0.375rem; padding-top: 0.625rem; border-top: 3px double var(--input) }
.total > * { font-size: 1.25rem; font-weight: 700 }
select { width: auto; font-size: 0.875rem; font-weight: 400 }
