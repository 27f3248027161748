.handbook { width: min(42rem, 100vw - 1rem); max-width: none; background: var(--panel) }
.handbook :global(:is(tr, td, th)) { background: var(--panel) }
header { display: flex; align-items: center; justify-content: space-between }
h2 { margin: 0; font-size: 1.4rem }
ol, p { margin: 0.7rem 0 }
