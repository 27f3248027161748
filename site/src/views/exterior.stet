// The parts of the probe that are outside its hull. They only echo what the bays already say.
import ../desk
import ../rules/craft { Device, FuelLine }
import ../rules/forecast { is_line_too_cold, is_short_of_power }
import ../rules/generator { available_power, first_year }
import ../wording { watts }

table wave_count(transmitter: Device?) -> Int {
  some(:low_rate)  => 1
  some(:mid_rate)  => 2
  some(:high_rate) => 3
  _                => 0
}

pub view Dish() {
  <svg class="dish" viewBox="0 0 650 132" aria-hidden="true">
    <path class="strut" d="M265 132 L290 112 M385 132 L360 112 M325 132 V112"/>
    <path class="bowl" d="M135 72 Q325 172 515 72 Z"/>
    <ellipse class="rim" cx="325" cy="72" rx="190" ry="11"/>
    <path class="strut" d="M235 76 L325 44 L415 76 M325 78 V44"/>
    <circle class="metal" cx="325" cy="44" r="6"/>
    for wave in 1..=wave_count(desk.switches.transmitter()) {
      reach = 8 + 11 * wave
      <path
        class="wave"
        d="M{325 - reach} {42 - reach / 2} Q325 {44 - reach * 3 / 2} {325 + reach} {42 - reach / 2}"
        style.animation-delay="{wave * 250}ms"
      />
    }
  </svg>
}

pub view Generator() {
  live power = available_power(desk.shown_year)
  live strength = F64(@power) / F64(available_power(first_year))

  <svg class="generator" viewBox="0 0 125 472" aria-hidden="true">
    <path class="strut" d="M125 196 L61 226 L125 236 L61 246 L125 276"/>
    <rect class="glow" x="18" y="156" width="54" height="160" rx="20" opacity={@strength.pow(3.0)}/>
    <rect class="core" x="29" y="150" width="32" height="172" rx="7"/>
    <rect class="ember" x="37" y="160" width="16" height="152" rx="6" opacity={@strength.pow(2.0)}/>
    for fin in 0..11 {
      <rect class="fin" x="15" y={158 + fin * 15} width="60" height="5" rx="2"/>
    }
    <text x="47" y="350">"Generator"</text>
    <text class="output" x="47" y="372">{watts(@power)}</text>
    if is_short_of_power(desk.draft, desk.shown_year) {
      <text class="overload" x="47" y="392">"Overloaded"</text>
    }
  </svg>
}

pub view Booms() {
  <svg class="booms" viewBox="0 0 125 472" aria-hidden="true">
    <g class.lit={desk.switches.is_on(:camera)}>
      <path class="beam" d="M56 46 L125 22 V90 L56 66 Z"/>
      <rect class="metal" x="0" y="44" width="38" height="24" rx="2"/>
      <path class="metal" d="M36 42 L54 37 V75 L36 70 Z"/>
      <rect class="sensor" x="53" y="41" width="5" height="30" rx="2"/>
    </g>
    <g class.lit={desk.switches.is_on(:spectrometer)}>
      <path class="beam" d="M34 96 L110 88 V122 L34 110 Z"/>
      <rect class="metal" x="0" y="93" width="30" height="20" rx="2"/>
      <rect class="sensor" x="29" y="95" width="5" height="16" rx="2"/>
    </g>
    <g class.lit={desk.switches.is_on(:plasma_probe)}>
      <path class="strut" d="M0 210 H14 M14 210 L92 166 M14 210 L100 206"/>
      <circle class="sensor" cx="92" cy="166" r="4"/>
      <circle class="sensor" cx="100" cy="206" r="4"/>
    </g>
    <g class.lit={desk.switches.is_on(:magnetometer)}>
      <path
        class="strut"
        d="M0 240 L104 290 L0 264 L20 250 L24 270 L44 261 L48 276 L66 272 L70 281"
      />
      <rect class="sensor" x="100" y="283" width="15" height="15" rx="4"/>
    </g>
  </svg>
}

pub view Jets() {
  <svg class="jets" viewBox="0 0 650 36" aria-hidden="true">
    for i, line in FuelLine.all key line {
      x = 650 * (2 * i + 1) / 6
      <path
        class="metal"
        class.frozen={is_line_too_cold(desk.draft, desk.shown_year, line)}
        d="M{x - 12} 0 h24 v6 h-7 q12 10 14 26 h-38 q2 -16 14 -26 h-7 z"
      />
    }
  </svg>
}
