.page { max-width: 96rem; margin: 0 auto; padding: 0 1.5rem 2rem; background: none; color: var(--ink) }

main {
  display: grid;
  grid-template-columns: minmax(0, 1fr) clamp(25rem, 35vw, 34rem);
  gap: 1.5rem;
  align-items: start;
}

