.handbook { width: min(42rem, 100vw - 1rem); max-width: none }
header { display: flex; align-items: center; justify-content: space-between }
h2 { margin: 0; font-size: 1.4rem }
ol, p { margin: 0.7rem 0 }

/* On paper the look's text is dark. */
@media screen { .handbook, .handbook :global(:is(tr, td, th)) { background: var(--panel) } }
@media print { button { display: none } }
