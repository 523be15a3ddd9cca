.carried {
  position: fixed;
  z-index: 10;
  display: flex;
  flex-direction: column-reverse;
  align-items: center;
  translate: -50% -75%;
  rotate: -4deg;
  filter: drop-shadow(0 0.375rem 0.375rem #0006);
  pointer-events: none;
}
.picture { font-size: 3.25rem; line-height: 1.2 }
.tag {
  padding: 0.25rem 0.75rem;
  border-radius: 1rem;
  background: var(--paper);
  font-weight: 600;
  white-space: nowrap;
}
