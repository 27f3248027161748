.devices { display: flex; flex-wrap: wrap; gap: 0.25rem; line-height: 0 }
.role-transmitter { color: var(--power) }
.role-instrument { color: var(--data) }
.role-heater { color: var(--heat) }
