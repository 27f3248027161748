.devices { display: flex; flex-wrap: wrap; gap: 0.25rem; line-height: 0 }
.devices > span { display: flex; align-items: center }
.role-transmitter { color: var(--power) }
.role-instrument { color: var(--data) }
.role-heater { color: var(--heat) }
.initial { font-size: 0.8rem; font-weight: 700; line-height: 1 }

.heater-key { display: flex; flex-wrap: wrap; gap: 0 0.8rem; margin: 0.6rem 0 0; color: var(--faint); font-size: 0.8rem }
