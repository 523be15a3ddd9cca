textarea { min-height: 7rem; max-height: 12rem; font-family: var(--font-figures) }

.preview {
  max-height: 13rem;
  margin: 0;
  padding: 0.5rem 0.75rem;
  overflow: auto;
  border-radius: var(--radius);
  background: var(--muted);
}
.preview li {
  display: flex;
  justify-content: space-between;
  gap: 1rem;
  margin: 0.125rem 0;
  overflow-wrap: anywhere;
}

.notice { margin: 0 }

/* A long line would otherwise push the start of its warning out of sight. */
.quoted {
  display: block;
  max-height: 2lh;
  overflow-y: auto;
  overflow-wrap: anywhere;
  font-weight: 600;
}
