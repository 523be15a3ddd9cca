.page { max-width: 78rem; margin: 0 auto; padding: 0 1.5rem 4rem }

.workspace {
  display: grid;
  grid-template-columns: 24rem minmax(0, 1fr);
  align-items: start;
  gap: 2rem;
}

.settle {
  display: grid;
  grid-template-columns: repeat(auto-fit, minmax(min(24rem, 100%), 1fr));
  gap: 1.25rem;
}

@media print {
  .page { padding: 0 }
  .workspace, #settle-up { display: none }
}

@media screen and (width < 56rem) {
  .page { padding-inline: 0.75rem }
  .workspace { display: flex; flex-direction: column; align-items: stretch; gap: 1.5rem }
}
