// Power, warmth and data over the years: as flown up to now, and in the drafted mode from now on.
import ../desk
import ../rules/craft { FuelLine }
import ../rules/downlink { capacity, gathered, lost, sent }
import ../rules/forecast { line_margin, tightest_device }
import ../rules/generator { Year, available_power, first_year }
import ../rules/mode { Mode }
import ../wording { degrees, watts }
import ./chart { Chart, Line, Tick, YearAxis, each_year }

pub view Outlook() {
  <div class="outlook">
    <PowerChart/>
    <WarmthChart/>
    <DataChart/>
    <YearAxis/>
  </div>
}

fn mode_in(year: Year) -> Mode { desk.mission.past.get(year - first_year) else desk.draft }

view PowerChart() {
  live lines: List<Line> = [
    Line { name: "available", values: each_year(available_power) },
    Line { name: "load", values: each_year(year => mode_in(year).load()) },
  ]

  ticks: List<Tick> = [
    Tick { value: 90_000, label: "90 W" },
    Tick { value: 130_000, label: "130 W" },
  ]

  <Chart
    title="Power in {desk.shown_year}"
    lines={@lines}
    low={80_000}
    high={140_000}
    ticks={ticks}
  >
    <span class="key load">"Load " <b>{watts(desk.draft.load())}</b></span>
    " "
    <span class="key available">"Generator " <b>{watts(available_power(desk.shown_year))}</b></span>
  </Chart>
}

view WarmthChart() {
  live lines: List<Line> = [
    Line { name: "port_line", values: line_margins(:port_line) },
    Line { name: "keel_line", values: line_margins(:keel_line) },
    Line { name: "starboard_line", values: line_margins(:starboard_line) },
    Line { name: "equipment", values: each_year(year => tightest_device(mode_in(year), year).1) },
  ]

  ticks: List<Tick> = [Tick { value: 0, label: "limit" }, Tick { value: 20_000, label: "+20°" }]

  <Chart
    title="Warmth to spare: fuel lines and equipment"
    lines={@lines}
    low={-6_000}
    high={30_000}
    ticks={ticks}
  >
    for line in FuelLine.all {
      <Margin
        name={line.to.label}
        margin={line_margin(desk.draft, desk.shown_year, line)}
        class="key {line.name}"
      />
      " "
    }
    (device, margin) = tightest_device(desk.draft, desk.shown_year)
    <Margin name={device.label} margin={margin} class="key equipment"/>
  </Chart>
}

fn line_margins(line: FuelLine) -> List<Int> {
  each_year(year => line_margin(mode_in(year), year, line))
}

view Margin(name: Str, margin: Int, ...span) {
  <span ...>
    "{name} " <b class.alarm={margin < 0}>"{if margin < 0 { "" } else { "+" }}{degrees(margin)}"</b>
  </span>
}

view DataChart() {
  live lines: List<Line> = [
    Line { name: "capacity", values: each_year(year => capacity(mode_in(year), year)) },
    Line { name: "gathered", values: each_year(year => gathered(mode_in(year))) },
    Line { name: "sent", values: each_year(year => sent(mode_in(year), year)) },
  ]

  ticks: List<Tick> = [Tick { value: 0, label: "0" }, Tick { value: 1_000, label: "1,000" }]
  (mode, year) = (desk.draft, desk.shown_year)

  <Chart title="Data, in bits a second" lines={@lines} low={0} high={1_600} ticks={ticks}>
    <span class="key gathered">"Gathered " <b>{gathered(mode).with_commas()}</b></span>
    " "
    <span class="key capacity">"Link " <b>{capacity(mode, year).with_commas()}</b></span>
    " "
    <span class="key sent">"Sent home " <b>{sent(mode, year).with_commas()}</b></span>
    " "
    <span class="key lost">
      "Lost " <b class.alarm={lost(mode, year) > 0}>{lost(mode, year).with_commas()}</b>
    </span>
  </Chart>
}
