.page { max-width: 78rem; margin: 0 auto; padding: 0 1.5rem 4rem }

.top { display: flex; align-items: center; gap: 0.25rem; padding: 1rem 0 }
.top h1 { flex: 1; margin: 0; color: var(--primary-text); font-size: 1.625rem }

.workspace {
  display: grid;
  grid-template-columns: 24rem minmax(0, 1fr);
  align-items: start;
  gap: 2rem;
}

.settle { display: grid; grid-template-columns: repeat(auto-fit, minmax(min(24rem, 100%), 1fr)); gap: 1.25rem }
