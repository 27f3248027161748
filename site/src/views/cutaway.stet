// The probe with its side taken off. Each bay is colored by its temperature.
import ../desk
import ../rules/craft { Bay, Device }
import ../rules/thermal { temperature }
import ../wording { degrees, temperature_change }
import ./exterior { Booms, Dish, Generator, Jets }
import ./plumbing { FuelLines, HeatArrows }
import ./switch { Switch }

pub view Cutaway() {
  <section class="craft" aria-label="Cutaway of the probe">
    if desk.shown_year > desk.year {
      <p class="stamp">"Forecast for " <b>{desk.shown_year}</b></p>
    }
    <Dish/>
    <Generator/>
    <Booms/>
    <Jets/>
    <div class="hull">
      <div class="bays">
        for bay in Bay.all { <Compartment bay={bay}/> }
        <FuelLines/>
        <HeatArrows/>
      </div>
    </div>
  </section>
}

view Compartment(bay: Bay) {
  live settled = temperature(desk.draft, desk.shown_year, bay)
  live change = match desk.preview {
    :of(device) => temperature(desk.draft_if_pressed(device), desk.shown_year, bay) - @settled
    :idle | :withheld => @settled - temperature(desk.mission.present, desk.shown_year, bay)
  }

  live color = heat_color(@settled)

  <div
    class="bay bay-{bay.name}"
    role="group"
    aria-label="{bay.label} bay"
    style.background-color="rgb({@color.red} {@color.green} {@color.blue})"
  >
    <header>
      <h3>{bay.label}</h3>
      if @change.abs() >= 50 {
        <span class="change" class.colder={@change < 0} class.supposed={desk.preview is :of(_)}>
          {temperature_change(@change)}
        </span>
      }
      <span class="temperature">{degrees(@settled)}</span>
    </header>
    for device in Device.all if device.bay == bay { <Switch device={device}/> }
  </div>
}

data Shade { millidegrees: Int, red: Int, green: Int, blue: Int }

// All of these are dark enough for white text.
const shades = [
  Shade { millidegrees: -20_000, red: 38, green: 108, blue: 178 },
  Shade { millidegrees: 5_000, red: 36, green: 68, blue: 120 },
  Shade { millidegrees: 17_000, red: 76, green: 56, blue: 104 },
  Shade { millidegrees: 28_000, red: 132, green: 60, blue: 72 },
  Shade { millidegrees: 42_000, red: 172, green: 84, blue: 32 },
]

fn heat_color(millidegrees: Int) -> Shade {
  next = shades.find_where(shade => shade.millidegrees > millidegrees)
    else return shades[shades.size - 1]
  if next == 0 { return shades[0] }

  (cooler, warmer) = (shades[next - 1], shades[next])
  (part, whole) = (millidegrees - cooler.millidegrees, warmer.millidegrees - cooler.millidegrees)
  Shade {
    millidegrees,
    red: cooler.red + (warmer.red - cooler.red) * part / whole,
    green: cooler.green + (warmer.green - cooler.green) * part / whole,
    blue: cooler.blue + (warmer.blue - cooler.blue) * part / whole,
  }
}

expect heat_color(11_000) == Shade { millidegrees: 11_000, red: 56, green: 62, blue: 112 }
expect heat_color(-80_000) == shades[0] and heat_color(90_000) == shades[4]
