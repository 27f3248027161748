.caption { min-height: 1.5em; margin: 0.4rem 0 0; color: var(--faint); text-align: center }
b { color: var(--ink) }
.alarm { color: var(--alarm) }
