.leg { display: grid; gap: 0.3rem; margin: 0; padding: 0.5rem 0 0.7rem; border-top: 1px solid var(--rule) }

header { display: flex; align-items: center; gap: 0.2rem; min-height: 1.9rem }
h4 { flex: 1; margin: 0; font-size: 1rem; white-space: nowrap }

p, ol { margin: 0 }
ol { padding: 0 }
.badge { justify-self: start }
.spare { font-size: 0.93rem }
.note { color: var(--faint); font-size: 0.85rem }

.step { display: flex; justify-content: space-between; gap: 0.5rem; margin: 0; font-size: 0.85rem }
.demand { color: var(--faint); white-space: nowrap }
