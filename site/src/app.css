.page { max-width: 96rem; margin: 0 auto; padding: 0 1.5rem 2rem; background: none; color: var(--ink) }

main {
  display: grid;
  grid-template-columns: minmax(0, 1fr) clamp(25rem, 35vw, 34rem);
  gap: 1.5rem;
  align-items: start;
}

.console {
  display: grid;
  grid-template-columns: minmax(0, 1fr);
  gap: 0.9rem;
  padding: 1.1rem 1.25rem 1.25rem;
  border: 1px solid var(--rule);
  border-radius: 14px;
  background: var(--panel);
}
