.buttons { display: grid; grid-template-columns: auto auto 1fr auto; gap: 0.4rem }
.buttons button { padding-inline: 0.65rem; font-size: 0.93rem; white-space: nowrap }
.buttons button:last-child { min-width: 6.2rem }
.end { justify-self: end }
.advice { margin: 0.4rem 0 0; color: var(--faint); font-size: 0.85rem }

@media (width < 44rem) {
  .buttons { grid-template-columns: 1fr 1fr }
  .end { justify-self: stretch; margin: 0 }
}
