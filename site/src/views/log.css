.score { margin-bottom: 0.8rem }
h3 { margin: 0 0 0.3rem; color: var(--data); font-size: 1.2rem }
p { margin: 0 0 0.5rem; color: var(--faint) }
b { color: var(--ink) }
progress { width: 100% }

.log { font-size: 0.9rem }
.log :global(:is(tr, td, th)) { --row-background: var(--panel); background: var(--panel) }
