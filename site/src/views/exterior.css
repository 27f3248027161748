svg { display: block; width: 100%; overflow: visible }

.dish { grid-area: dish }
.generator { grid-area: generator; align-self: center }
.booms { grid-area: booms; align-self: center }
.jets { grid-area: jets }

.strut { fill: none; stroke: #7d8aa3; stroke-width: 2; stroke-linejoin: round }
.metal { fill: #8592ab; stroke: #0b1020; transition: fill 0.7s }
.metal.frozen { fill: #dff3ff; filter: drop-shadow(0 0 6px var(--frost)) }
.bowl { fill: #aab5c9 }
.rim { fill: #e6ecf6; stroke: #fff }

.wave { fill: none; stroke: var(--power); stroke-width: 2.5; stroke-linecap: round; animation: pulse 2s infinite }

@keyframes pulse { 50% { opacity: 0.25 } }

.glow { fill: #ff6a2b; filter: blur(14px); transition: opacity 0.7s }
.core { fill: #2b2f3d }
.ember { fill: #ffb057; transition: opacity 0.7s }
.fin { fill: #596279; stroke: #0b1020 }

text { fill: var(--faint); font-size: 13px; text-anchor: middle }
.output { fill: var(--power); font-size: 19px; font-weight: 700 }

.overload { fill: var(--alarm); font-size: 15px; font-weight: 700 }

.sensor { fill: #3a455e; transition: fill 0.3s }
.beam { fill: var(--data); opacity: 0; mask: linear-gradient(90deg, #000, #0000); transition: opacity 0.3s }
.lit .sensor { fill: var(--data); filter: drop-shadow(0 0 5px var(--data)) }
.lit .beam { opacity: 0.4 }

@media (width < 44rem) { .generator, .booms { display: none } }
