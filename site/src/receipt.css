.receipt { padding: 1rem }

.title {
  width: 100%;
  height: auto;
  padding: 0.25rem;
  border-color: transparent;
  background: none;
  box-shadow: none;
  font: italic 600 1.5rem var(--font-heading);
  text-align: center;
  text-overflow: ellipsis;
}
.title:hover { border-color: var(--border) }

.dishes {
  margin: 0.5rem 0;
  padding: 0.5rem 0 0;
  border-top: var(--tear-line);
  list-style: none;
  outline: none;
}
.hint { margin: 1rem 0 1.5rem; color: var(--muted-foreground); text-align: center }

.directions { margin: 0; color: var(--muted-foreground); font-size: 0.875rem; text-align: center }

/* A wide screen has the directions for a mouse above the table. */
@media (width >= 56rem) {
  .directions.for-mouse { display: none }
}
