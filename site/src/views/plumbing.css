.pipes, .tank, .gauge, .arrow { position: absolute; pointer-events: none }

.pipes { inset: 0; width: 100%; height: 100%; fill: none }
.pipes path { vector-effect: non-scaling-stroke }
.casing { stroke: #0b1020; stroke-width: 0.55em }
.fuel { stroke: var(--fuel); stroke-width: 0.22em; transition: stroke 0.7s }
.frozen .casing { stroke: #fff; filter: drop-shadow(0 0 5px var(--frost)) }
.frozen .fuel { stroke: #3b9be0; stroke-dasharray: 3 4 }

.tank {
  top: 51.5%;
  left: 39%;
  display: grid;
  place-items: center;
  width: 22%;
  height: 13%;
  border-radius: 3em;
  background: radial-gradient(at 35% 22%, #f3f7fc, #a9b6c9 45%, #5b6880);
  box-shadow: 0 0 0 2px #0b1020, 0 0.3em 0.6em #0008;
  color: #1b2438;
  font-size: 0.8em;
  font-weight: 700;
  letter-spacing: 0.08em;
  text-transform: uppercase;
}

.gauge {
  top: 93.7%;
  margin: 0;
  padding: 0.1em 0.7em;
  border: 1px solid var(--fuel);
  border-radius: 0.4em;
  background: #0b1020;
  color: var(--fuel);
  font-size: 0.92em;
  white-space: nowrap;
  translate: -50% -50%;
}

.gauge-port_line { left: 16.7% }
.gauge-keel_line { left: 50% }
.gauge-starboard_line { left: 83.3% }
.gauge.frozen { border-color: #fff; background: #dff3ff; box-shadow: 0 0 1em var(--frost); color: #0b3a63 }

.arrow {
  width: 1.15em;
  height: 1.15em;
  overflow: visible;
  fill: #ffe2b8;
  stroke: #3a2408;
  stroke-width: 0.8;
  translate: -50% -50%;
  transition: scale 0.7s;
}

@media (width < 44rem) {
  .tank { top: 56%; height: 8.5%; font-size: 0.7em }
  .gauge { padding-inline: 0.3em; font-size: 0.85em }
}
