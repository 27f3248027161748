// What's drawn over the bays: the fuel lines, and the heat that crosses each wall.
import ../desk
import ../rules/craft { FuelLine, Wall, walls }
import ../rules/forecast { is_line_too_cold }
import ../rules/thermal { heat_flow, line_temperature }
import ../wording { degrees }

// The hull is 600 by 480 here, and is stretched to fit the bays.
table route(line: FuelLine) -> Str {
  :port_line      => "M300 286 H22 Q13 286 13 295 V441 Q13 450 22 450 H91 Q100 450 100 459 V480"
  :keel_line      => "M300 298 H379 Q388 298 388 307 V441 Q388 450 379 450 H309 Q300 450 300 459 V480"
  :starboard_line => "M300 286 H578 Q587 286 587 295 V441 Q587 450 578 450 H509 Q500 450 500 459 V480"
}

pub view FuelLines() {
  <svg class="pipes" viewBox="0 0 600 480" preserveAspectRatio="none" aria-hidden="true">
    for line in FuelLine.all {
      <g class.frozen={is_line_too_cold(desk.draft, desk.shown_year, line)}>
        <path class="casing" d={route(line)}/>
        <path class="fuel" d={route(line)}/>
      </g>
    }
  </svg>
  <div class="tank" aria-hidden="true">"Hydrazine"</div>
  for line in FuelLine.all { <LineGauge line={line}/> }
}

view LineGauge(line: FuelLine) {
  live is_cold = is_line_too_cold(desk.draft, desk.shown_year, line)

  <p class="gauge gauge-{line.name}" class.frozen={@is_cold}>
    "{line.label} "
    <b>{degrees(line_temperature(desk.draft, desk.shown_year, line))}</b>
    if @is_cold { <span class="sr-only">" (too cold)"</span> }
  </p>
}

// Less than this isn't worth an arrow.
const faintest_flow = 150

pub view HeatArrows() {
  for i, wall in walls key i { <HeatArrow wall={wall}/> }
}

view HeatArrow(wall: Wall) {
  live flow = heat_flow(desk.draft, desk.shown_year, wall)

  // The arrow sits halfway between the middles of its two bays.
  (first, second) = (Int(wall.first), Int(wall.second))
  left = F64(first % 3 + second % 3 + 1) * 100.0 / 6.0
  top = F64(first / 3 + second / 3 + 1) * 100.0 / 6.0
  turn = (if second == first + 1 { 0 } else { 90 }) + if @flow < 0 { 180 } else { 0 }
  size = if @flow.abs() < faintest_flow { 0.0 } else { 0.6 + F64(@flow.abs()).sqrt() / 80.0 }

  <svg
    class="arrow arrow-{wall.first.name}-{wall.second.name}"
    viewBox="0 0 10 10"
    aria-hidden="true"
    style.left="{left}%"
    style.top="{top}%"
    style.rotate="{turn}deg"
    style.scale="{size}"
  >
    <path d="M2 0.5 L9 5 L2 9.5 L4 5 Z"/>
  </svg>
}
