.tally { margin: 0; color: var(--muted-foreground) }

.slips {
  display: grid;
  grid-template-columns: repeat(auto-fill, minmax(15.5rem, 1fr));
  gap: 1.75rem 1.25rem;
}

.slip {
  display: flex;
  flex-direction: column;
  gap: 0.1875rem;
  padding: 0.875rem 1rem 0.75rem;
  border-top: 0.375rem solid var(--mark);
  overflow-wrap: anywhere;
}
.slip.unclaimed { --mark: var(--warning-mark); --paper: var(--warning-soft) }

.slip header { display: flex; align-items: center; gap: 0.5rem; margin-bottom: 0.5rem }
.slip h3 { flex: 1; margin: 0; font-size: 1.25rem }
.slip p {
  display: flex;
  align-items: baseline;
  justify-content: space-between;
  gap: 0.75rem;
  margin: 0;
}
.slip small, .is-charge { color: var(--muted-foreground) }
.is-discount { color: var(--success) }
.is-treat { color: var(--primary-text) }

.slip .sum {
  margin-top: 0.375rem;
  padding-top: 0.5rem;
  border-top: var(--tear-line);
  font-weight: 700;
}
.slip p:has(+ footer) { margin-bottom: 0.625rem }

.slip footer {
  margin: auto -0.375rem 0;
  padding: 0.5rem 0.625rem;
  border-radius: 0.5rem;
  background: var(--tint);
  color: var(--ink);
}
.pay { font-size: 1.0625rem; font-weight: 700 }

@media print {
  .slips { grid-template-columns: repeat(3, 1fr); gap: 0.75rem }
  .slip { border: var(--tear-line); break-inside: avoid }
  .slip::after, .slip button { display: none }
}
