.discount { display: flex; align-items: center; gap: 0.5rem }

dt { display: grid; flex: 1; color: inherit; overflow-wrap: anywhere }
dd { margin: 0 }
dd > .ghost, .terms { color: var(--muted-foreground) }
small { font-weight: 400; line-height: 1.25 }

.taken { min-width: 4.5rem; color: var(--success); text-align: end }
