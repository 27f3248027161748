// A line chart over the years of the mission.
import ../desk
import ../rules/generator { Year, first_year }

// No mode lasts this long, so the charts and the slider stop here.
pub const last_charted_year = 2095

const span = last_charted_year - first_year

// A line has a value for each charted year. Its name is its class.
pub data Line { key name: Literal, values: List<Int> }

pub data Tick { key value: Int, label: Text }

pub fn each_year(value_in: fn(Year) -> Int) -> List<Int> {
  List.filled_by(span + 1, age => value_in(first_year + age))
}

// Returns how far across the chart a year is, as a percentage.
pub fn across(year: Int) -> F64 { F64(year - first_year) * 100.0 / F64(span) }

// The scale stays put while switches are pressed, so that the eye can follow a line as it moves. It
// only grows past `low` and `high` when a line would leave the chart.
pub view Chart(
  title: Str,
  lines: List<Line>,
  low: Int,
  high: Int,
  ticks: List<Tick>,
  children: view(),
) {
  live values = lines.flat_map(line => line.values)
  live scale = Scale {
    low: min(low, @values.min() else low),
    high: max(high, @values.max() else high),
  }

  <figure>
    <figcaption><h3 class="eyebrow">{title}</h3><p class="readout">children()</p></figcaption>
    <div class="plot" aria-hidden="true">
      for tick in ticks {
        <span class="tick" class.zero={tick.value == 0} style.top="{@scale.down(tick.value)}%">
          {tick.label}
        </span>
      }
      <div class="flown" style.width="{across(desk.year)}%"></div>
      <div class="failed" style.left="{across(desk.failure_year)}%"></div>
      <svg viewBox="0 0 100 100" preserveAspectRatio="none">
        for line in lines {
          <polyline class={line.name} points={@scale.points(line.values)}/>
        }
      </svg>
      <div class="cursor" style.left="{across(desk.shown_year)}%"></div>
    </div>
  </figure>
}

pub view YearAxis() {
  <div class="axis" aria-hidden="true">
    for year in 2075..=last_charted_year by 5 { <span style.left="{across(year)}%">{year}</span> }
  </div>
}

data Scale { low: Int, high: Int }

// Returns how far down the chart a value is, as a percentage.
fn Scale.down(self, value: Int) -> F64 { F64(@high - value) * 100.0 / F64(@high - @low) }

fn Scale.points(self, values: [Int]) -> Text {
  List
    .filled_by(
      values.size,
      age => "{across(first_year + age).to_fixed(1)},{@down(values[age]).to_fixed(1)}",
    )
    .join(" ")
}

expect Scale { low: -10, high: 30 }.points([30, 0, -10]) == "0.0,0.0 4.2,75.0 8.3,100.0"
