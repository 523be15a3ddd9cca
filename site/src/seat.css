.seat {
  position: relative;
  display: flex;
  flex-direction: var(--seat-direction, column);
  align-items: center;
  gap: 0.75rem;
  width: calc(var(--plate) + 1.25rem);
}

.setting { position: relative }

.plate {
  position: relative;
  display: grid;
  place-items: center;
  width: var(--plate);
  height: var(--plate);
  padding: 0;
  border-radius: 50%;
  background: radial-gradient(closest-side,
    #fff 0 62%, #e9e3d8 72%, #fffdf8 73% 87%, var(--mark) 88% 94%, #fffdf8 95%);
  box-shadow: 0 0.25rem 0.625rem #2a120066;
  color: #3d342c;
  transition: scale 0.15s, box-shadow 0.15s;
}
.aimed .plate { box-shadow: 0 0 0 0.3rem var(--glow), 0 0.5rem 1.25rem #2a120099; scale: 1.1 }
.plate > * { position: absolute; line-height: 1 }

/* A lone dish sits in the middle. With more, the ring widens and they shrink. */
.morsel {
  --angle: calc(1turn * var(--place) / var(--count) - 45deg);
  --reach: calc(var(--plate) * min(var(--count) - 1, 0.12 + var(--count) * 0.021));
  font-size: calc(var(--plate) * (0.17 + 0.26 / var(--count)));
  transform: rotate(var(--angle)) translateY(calc(-1 * var(--reach))) rotate(calc(-1 * var(--angle)));
  cursor: grab;
  user-select: none;
}
.more { font-size: 0.6875rem; font-weight: 700 }

.stepper {
  position: absolute;
  bottom: -0.5rem;
  left: 50%;
  display: flex;
  translate: -50%;
  border-radius: 2rem;
  background: var(--tint);
  box-shadow: 0 0 0 2px var(--mark), 0 0.125rem 0.5rem #2a120080;
  color: var(--ink);
  /* A tap on the figures goes through to the plate. */
  pointer-events: none;
}
.stepper button {
  display: grid;
  place-items: center;
  width: 1.875rem;
  padding: 0;
  border-radius: 2rem;
  pointer-events: auto;
}
.stepper span { display: grid; padding: 0.125rem 0; line-height: 1.15; text-align: center }
.stepper small { color: inherit; font-size: 0.6875rem; line-height: inherit }

.ribbon {
  position: absolute;
  top: -0.375rem;
  left: 50%;
  padding: 0.0625rem 0.5rem;
  translate: -50%;
  rotate: -6deg;
  border-radius: 0.25rem;
  background: var(--glow);
  box-shadow: 0 0.125rem 0.25rem #2a120066;
  color: #4a3200;
  font-size: 0.75rem;
  font-weight: 700;
  white-space: nowrap;
  pointer-events: none;
}

.place-card {
  position: relative;
  display: grid;
  grid-template-columns: minmax(0, 1fr);
  justify-items: center;
  gap: 0;
  width: 90%;
  padding: 0.25rem 0.375rem;
  border-top: 0.25rem solid var(--mark);
  border-radius: 0.25rem;
  background: var(--paper);
  box-shadow: 0 0.125rem 0.375rem #2a120059;
}
.place-card :global(svg) {
  position: absolute;
  inset: 0.25rem 0.25rem auto auto;
  width: 0.75rem;
  height: 0.75rem;
  color: var(--muted-foreground);
}
.name {
  max-width: calc(100% - 1rem);
  font: 700 1.0625rem var(--font-heading);
  overflow-wrap: anywhere;
  text-align: center;
  white-space: normal;
}
:global(.crowded) .place-card { padding-inline: 0.125rem }
:global(.crowded) .place-card :global(svg) { display: none }
:global(.crowded) .name { max-width: 100%; font-size: 0.875rem }
.owes { font-family: var(--font-figures) }

@media (width < 56rem) {
  .seat { gap: 0.5rem }
  .stepper { font-size: 0.75rem }
  .stepper button { width: 1.5rem }
  .stepper small { font-size: 0.625rem }
  .place-card { padding: 0 0.125rem; line-height: 1.25 }
  .place-card :global(svg) { display: none }
  .name { max-width: 100%; font-size: 0.875rem }
  .owes { font-size: 0.75rem }
}

/* A phone's plates are too small to lie under the stepper. Every seat makes room for one while a dish
   is in hand, so that no plate moves between two taps. */
@media (width < 56rem), (height < 30rem) {
  :global(.serving) .setting { margin-bottom: 1.625rem }
  .stepper { top: calc(100% - 0.125rem); bottom: auto }
}

@media (prefers-reduced-motion: no-preference) {
  .morsel { animation: land 0.3s ease-out; transition: transform 0.3s, font-size 0.3s }
}

@keyframes land {
  from { opacity: 0; scale: 2 }
}
