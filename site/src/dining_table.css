/* The table stays in reach while a long receipt is scrolled. */
.dining {
  position: sticky;
  top: 1rem;
  display: grid;
  grid-template-columns: minmax(0, 1fr);
  gap: 1rem;
}

.tabletop {
  --plate: clamp(4.75rem, min(15vh, 9vw), 7.5rem);
  display: grid;
  align-content: center;
  gap: 1.25rem;
  min-height: 20rem;
  padding: 1.25rem 0;
  border-radius: 3rem;
  background:
    repeating-linear-gradient(#0000 0 5.5rem, #0000001f 5.5rem calc(5.5rem + 2px)),
    repeating-linear-gradient(0.4deg, #ffffff08 0 3px, #0000 3px 11px, #00000008 11px 13px, #0000 13px 23px),
    radial-gradient(var(--wood), var(--wood-edge));
  box-shadow: inset 0 0 0 0.25rem #0000001f, 0 0.75rem 1.5rem -0.5rem #2a120080;
}
.crowded { --plate: 4.5rem }

.seats {
  display: flex;
  flex-wrap: wrap;
  justify-content: space-evenly;
  gap: 1rem 0.25rem;
  margin: 0;
  padding: 0 1rem;
  list-style: none;
  outline: none;
}
.far { --seat-direction: column-reverse }

/* A gingham cloth runs down the middle. */
.runner {
  --check: #b83a3a47;
  display: flex;
  flex-wrap: wrap;
  align-items: center;
  justify-content: center;
  gap: 0.625rem;
  min-height: 5.5rem;
  padding: 0.75rem 1rem;
  background:
    repeating-linear-gradient(var(--check) 0 0.5rem, #0000 0.5rem 1rem),
    repeating-linear-gradient(90deg, var(--check) 0 0.5rem, #0000 0.5rem 1rem),
    var(--linen);
  box-shadow: 0 0.125rem 0.25rem #2a120040;
}
.runner p { margin: 0; padding: 0.5rem 1rem; border-radius: 2rem; background: var(--paper) }

.add-diners {
  display: grid;
  grid-template-columns: minmax(0, 20rem) auto;
  justify-content: center;
  gap: 0.375rem;
}
.add-diners input { width: 100% }
.add-diners small { grid-column: 1 / -1 }

.hint { margin: -0.375rem 0 0; color: var(--muted-foreground); text-align: center }

/* A narrow screen has the table below the receipt, so it rises into view when a dish is picked up. */
@media (width < 56rem) {
  .dining { position: static; gap: 0.5rem }
  .tabletop {
    --plate: clamp(3.25rem, 17vw, 5.5rem);
    gap: 0.75rem;
    min-height: 0;
    padding: 0.625rem 0;
    border-radius: 1rem;
  }
  .seats { gap: 0.75rem 0; padding: 0 }
  .runner { gap: 0.375rem; min-height: 0; padding: 0.375rem }
  .hint { margin: 0; font-size: 0.8125rem }

  .serving {
    position: sticky;
    inset: auto auto 0;
    z-index: 5;
    gap: 0;
    margin-inline: -0.75rem;
    box-shadow: 0 -0.5rem 1.5rem #2a120059;
  }
  .serving .tabletop {
    grid-auto-rows: max-content;
    align-content: start;
    max-height: 55dvh;
    overflow: hidden auto;
    border-radius: 0;
  }
  .serving .add-diners, .serving .hint, .serving :global(.new-group) { display: none }
}
