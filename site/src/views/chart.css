figure { margin: 0 0 0.7rem }

figcaption { display: flex; flex-wrap: wrap; align-items: baseline; justify-content: space-between; gap: 0 1rem; margin: 0 0 0.3rem }
.readout { margin: 0; color: var(--faint); font-size: 0.85rem }

.plot, .axis { position: relative; margin-left: 2.6rem; color: var(--faint); font-size: 0.72rem }
.plot { height: clamp(4.5rem, 10.5vh, 8rem); border-radius: 4px; background: #0a101d }
.plot > * { position: absolute }

.tick { left: -2.6rem; right: 0; padding-right: calc(100% + 0.4rem); line-height: 0; text-align: right; white-space: nowrap }
.tick::after { content: ""; position: absolute; inset: 0 0 auto 2.6rem; border-top: 1px solid #ffffff14 }
.tick.zero::after { border-color: #ffffff59 }

.flown, .failed, .cursor { top: 0; bottom: 0 }
.flown { background: #ffffff0f }
.cursor { border-left: 1px solid var(--ink) }

.failed {
  right: 0;
  border-left: 1px solid var(--alarm);
  background: repeating-linear-gradient(135deg, #ff8a8a1f 0 1px, #0000 1px 7px);
  transition: left 0.4s;
}

svg { width: 100%; height: 100%; overflow: visible }
polyline { fill: none; stroke-width: 2; stroke-linejoin: round; vector-effect: non-scaling-stroke }

.available { stroke: var(--power) }
.load { stroke: var(--ink) }
.port_line, .keel_line, .starboard_line { stroke: var(--fuel) }
.port_line { stroke-dasharray: 7 4 }
.keel_line { stroke-dasharray: 2 3 }
.equipment { stroke: var(--frost) }
.gathered { stroke: var(--data); stroke-dasharray: 2 3 }
.capacity { stroke: var(--faint); stroke-width: 1 }
.sent { stroke: var(--data); stroke-width: 3 }

.axis { height: 1rem; margin-top: -0.45rem }
.axis span { position: absolute; translate: -50% }
