.toolbar { display: flex; flex-wrap: wrap; align-items: center; gap: 0.5rem 1rem; padding: 1rem 0 }

hgroup { display: flex; flex: 1 1 auto; flex-flow: row wrap; align-items: baseline; gap: 0 1rem }
h1 { margin: 0; color: var(--primary-text); font-size: 1.75rem }
p { margin: 0 }

.commands { display: flex; gap: 0.375rem }

@media print {
  .toolbar { display: none }
}

@media (width < 36rem) {
  .commands { flex: 1 1 100% }
  .commands > :nth-child(2) { margin-inline-end: auto }
}
