.buttons { display: flex; flex-wrap: wrap; gap: 0.4rem }
.buttons button { padding-inline: 0.7rem }
.end { margin-inline-start: auto }
.next { margin: 0.4rem 0 0; color: var(--faint); font-size: 0.85rem }
