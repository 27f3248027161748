label { margin: 0; color: var(--faint); font-size: 0.8rem }
input { width: 100%; min-width: 0; color: var(--ink); font-size: 1rem }
