.headline { display: flex; flex-wrap: wrap; align-items: baseline; gap: 0 0.8rem }

h2 { margin: 0; color: var(--fuel); font-size: 2.3rem; font-weight: 700; letter-spacing: -0.02em; line-height: 1.25 }
.failing h2 { color: var(--alarm) }

.gain { color: var(--fuel); font-size: 0.85rem }
.loss { color: var(--alarm) }

.faults { display: grid; gap: 0.1rem; margin: 0.2rem 0 0; padding: 0; list-style: none }
li { display: flex; align-items: baseline; gap: 0.45rem; margin: 0; color: var(--power) }
li.cold { color: var(--frost) }
li span { color: var(--ink) }
li :global(svg) { flex: none; translate: 0 0.15em }
