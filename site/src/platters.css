.platter, .new-group {
  border-radius: 2rem;
  background: var(--paper);
  box-shadow: 0 0.125rem 0.5rem #2a120066;
}

.platter { display: flex; align-items: center; transition: scale 0.15s, box-shadow 0.15s }
.platter.aimed { box-shadow: 0 0 0 0.3rem var(--glow), 0 0.5rem 1.25rem #2a120099; scale: 1.1 }
.platter .ghost { margin: 0 0.625rem 0 -1rem; color: var(--muted-foreground) }

.serve {
  display: grid;
  justify-items: center;
  gap: 0.25rem;
  padding: 0.625rem 1.375rem;
  border-radius: 2rem;
}
.serve strong { font: 700 1.0625rem var(--font-heading); overflow-wrap: anywhere }

.members {
  display: flex;
  flex-wrap: wrap;
  justify-content: center;
  gap: 0.125rem;
  max-width: 9.5rem;
}
.members i { width: 0.5rem; height: 0.5rem; border-radius: 50%; background: var(--mark) }

.new-group { color: var(--muted-foreground) }

@media (width < 56rem) {
  .serve { gap: 0.125rem; padding: 0.375rem 0.75rem }
  .serve strong { font-size: 0.875rem }
  .members i { width: 0.375rem; height: 0.375rem }
  .platter .ghost { margin: 0 0.125rem 0 -0.625rem }
}
