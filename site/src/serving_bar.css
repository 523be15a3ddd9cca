/* Its height is the same with a dish in hand, so that the plates don't move under a drag. */
.serving-bar {
  display: flex;
  align-items: center;
  gap: 0.5rem;
  min-height: 3.75rem;
  padding: 0.375rem 1rem;
  border-radius: 1rem;
  background: var(--paper);
}
.has-dish { box-shadow: inset 0 0 0 2px var(--primary) }

.picture { font-size: 1.875rem; line-height: 1 }
p { display: grid; flex: 1; min-width: 0; margin: 0 }
strong { overflow: hidden; font-size: 1rem; text-overflow: ellipsis; white-space: nowrap }
small { color: var(--muted-foreground); font-size: 0.8125rem }
progress { width: min(8rem, 18%) }

@media (width < 56rem) {
  .has-dish {
    gap: 0.25rem;
    min-height: 0;
    padding-inline: 0.75rem;
    border-radius: 0;
    box-shadow: none;
  }
  .has-dish strong { font-size: 0.9375rem }
  .has-dish small { font-size: 0.75rem }
  .picture { display: none }
}
