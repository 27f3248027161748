.masthead { display: flex; flex-wrap: wrap; align-items: center; gap: 0.6rem 2rem; padding: 1rem 0 }

hgroup { flex: 1 1 20rem }
h1 { margin: 0; font-size: 1.5rem; font-weight: 700; letter-spacing: 0.28em; line-height: 1.2; text-transform: uppercase }
hgroup p { margin: 0; color: var(--faint) }

.standing { display: flex; gap: 2rem; margin: 0 }
dd { margin: 0; font-size: 1.3rem; font-weight: 700; line-height: 1.2; white-space: nowrap }
.total { color: var(--data) }

.tools { display: flex; gap: 0.3rem }

@media (width < 44rem) {
  .masthead { padding: 0.7rem 0.4rem 0.4rem }
  .standing, .tools { flex: 1 1 100% }
  .standing { justify-content: space-between; gap: 1rem }
  .tools > :last-child { margin-inline-start: auto }
}
