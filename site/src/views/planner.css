.planner { display: grid; grid-template-columns: minmax(0, 1fr); gap: 0.7rem }
p { margin: 0 }

.fields { display: grid; grid-template-columns: repeat(3, minmax(0, 1fr)); gap: 0.5rem; align-items: end }

.adding, .following { display: flex; align-items: center; gap: 0.7rem }
:is(.adding, .following) button { flex: none }
.adding p { color: var(--faint); font-size: 0.85rem }
.following { flex-wrap: wrap }

h3 { margin: 0; color: var(--fuel); font-size: 1.1rem }
.broken h3 { color: var(--alarm) }

.legs { margin: 0; padding: 0; list-style: none }
