.add-dish { display: grid; grid-template-columns: 1fr 5.5rem auto; gap: 0.375rem }
.add-dish input { width: 100%; min-width: 0 }
.add-dish small { grid-column: 1 / -1 }

.paste { margin: 0.5rem 0 0 0.25rem; font-size: 0.8125rem }
