.page { max-width: 112rem; margin: 0 auto; padding: 0 1.5rem 2rem; background: none; color: var(--ink) }
.alert { margin: 0 0 1rem }

main {
  display: grid;
  grid-template-columns: minmax(0, 1fr) clamp(29rem, 35vw, 34rem);
  gap: 1.5rem;
  align-items: start;
}

/* On a short screen the cutaway shrinks, so that its slider stays in view. */
.stage { justify-self: center; width: min(100%, max(46rem, (100dvh - 12rem) * 1.4)) }

/* It stops shrinking at about 37rem high. In a shorter window it scrolls on until its foot shows. */
@media (width >= 75rem) { .stage { position: sticky; top: min(0.5rem, 100dvh - 37.5rem) } }

@media (width < 75rem) { main { grid-template-columns: minmax(0, 1fr) } }
@media (width < 44rem) { .page { padding-inline: 0.5rem } }
