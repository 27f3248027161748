.budget, .note { margin: 0; color: var(--faint); font-size: 0.85rem }
b { color: var(--ink) }

.steps { margin: 0.6rem 0; padding: 0; list-style: none }

li {
  display: grid;
  grid-template-columns: 1.6rem minmax(0, 1fr) 7.5rem;
  gap: 0 0.7rem;
  align-items: center;
  margin: 0 -0.5rem;
  padding: 0.4rem 0.5rem;
  border-radius: 8px;
  transition: background-color 0.3s;
}

li.next { background: #f5c05a1f }

.count { display: grid; grid-row: span 2; place-items: center; height: 1.6rem; border: 1px solid var(--rule); border-radius: 50%; font-size: 0.8rem }
.done .count { border-color: var(--fuel); background: var(--fuel); color: var(--space) }

.command { display: flex; align-items: center; gap: 0.45rem }
.command :global(svg) { flex: none; color: var(--faint) }
.demand, .spare { text-align: end; white-space: nowrap }
.spare { color: var(--faint); font-size: 0.75rem }

.bar { width: 100%; height: 0.45rem; border-radius: 2px; background: var(--rule) }
.steady { fill: #8fa0c2 }
.surge { fill: var(--power) }
