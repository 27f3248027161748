/* Each figure has a sample of its line before it, and so is the chart's legend too. */
.key { display: inline-block; margin-right: 0.4rem; white-space: nowrap }
.key::before { content: ""; display: inline-block; width: 0.85rem; margin-right: 0.3rem; border-top: 2px solid; vertical-align: middle }
b { color: var(--ink) }
.alarm { color: var(--alarm) }

.available::before { color: var(--power) }
.load::before { color: var(--ink) }
.port_line::before, .keel_line::before, .starboard_line::before { color: var(--fuel) }
.port_line::before { border-top-style: dashed }
.keel_line::before, .gathered::before { border-top-style: dotted }
.equipment::before { color: var(--frost) }
.gathered::before, .sent::before { color: var(--data) }
.sent::before { border-top-width: 3px }
.capacity::before { border-top-width: 1px }
.lost::before { display: none }
