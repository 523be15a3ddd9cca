.add-dish { display: grid; grid-template-columns: 1fr 5.5rem auto; gap: 0.375rem }
.add-dish input { width: 100%; min-width: 0 }
.add-dish small { grid-column: 1 / -1 }
