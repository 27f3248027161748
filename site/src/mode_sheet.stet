// The mode sheet, which gives a mode's switches, temperatures and budgets, and the order to it.
import ./rules/craft { Bay, Device, FuelLine, fuel_limit }
import ./rules/downlink { bits_between, capacity, gathered, lost, sent }
import ./rules/forecast { faults, first_failure, is_viable, spare_power }
import ./rules/generator { Year, available_power }
import ./rules/mission { Mission }
import ./rules/mode { Mode }
import ./rules/thermal { line_temperature, temperature }
import ./sheet { Row, Section, Sheet }
import ./wording {
  bit_rate, degrees, describe_fault, describe_obstacle, gigabits, lifetime, milliwatts,
}

pub fn mode_sheet(mission: Mission, mode: Mode) -> Sheet {
  // The sheet calls a mode viable just when it is.
  claim result.is_failing == not is_viable(mode, mission.year())
  claim if is_viable(mode, mission.year()) {
    result.verdict.starts_with("Viable through ")
  } else {
    result.verdict == "Not viable."
  }

  // Its last section lists no command for a mode that isn't, and has no back-out.
  claim is_viable(mode, mission.year()) or result.sections[result.sections.size - 1].rows.is_empty()
  claim is_viable(mode, mission.year())
    or result.sections[result.sections.size - 1].subsections.is_empty()

  year = mission.year()
  failure = first_failure(mode, year)
  is_failing = failure == year

  // The figures are given for now, and for the year that the mode gives out if that's later.
  years: List<Year> = if is_failing { [year] } else { [year, failure] }
  Sheet {
    title: "Petrel mode sheet, {year}",
    file_name: "petrel-mode-{year}.txt",
    verdict: if is_failing { "Not viable." } else { promise(mode, year, failure - 1) },
    is_failing,
    faults: faults(mode, failure).map(fault => "{failure}: {describe_fault(fault, mode, failure)}"),
    sections: [
      switches(mission.present, mode),
      temperatures(mode, years),
      budgets(mode, years),
      commands(mission, mode),
    ],
  }
}

// The probe can't fly out of a mode's last good year in that mode, so that year's data is left out.
fn promise(mode: Mode, year: Year, last_good_year: Year) -> Text {
  total = gigabits(bits_between(mode, year, last_good_year))
  lasts = lifetime(last_good_year + 1 - year)
  "Viable through {last_good_year}. {lasts}, and sends home {total} before it has to be left in {last_good_year}."
}

fn switches(present: Mode, mode: Mode) -> Section {
  rows = Device.all.map(device => {
    draw = milliwatts(if mode.is_on(device) { Int(device.draw) } else { 0 })
    Row { cells: [device.label, position(present, device), position(mode, device), draw] }
  })

  Section { title: "Switches", headings: ["Device", "Present", "This mode", "Draw"], rows }
}

fn position(mode: Mode, device: Device) -> Text {
  if mode.is_on(device) { "On" } else { "Off" }
}

fn temperatures(mode: Mode, years: [Year]) -> Section {
  bays = Bay.all.map(
    bay => by_year("{bay.label} bay", years, year => degrees(temperature(mode, year, bay)))
  )
  lines = FuelLine.all.map(line => {
    name = "{line.label} (limit {degrees(fuel_limit)})"
    by_year(name, years, year => degrees(line_temperature(mode, year, line)))
  })

  Section {
    title: "Temperatures",
    headings: year_headings("Place, in °C", years),
    rows: lines + bays,
  }
}

fn budgets(mode: Mode, years: [Year]) -> Section {
  Section {
    title: "Power and data",
    headings: year_headings("Budget", years),
    rows: [
      by_year("Generator", years, year => milliwatts(available_power(year))),
      by_year("Load", years, _ => milliwatts(mode.load())),
      by_year("Spare", years, year => milliwatts(spare_power(mode, year))),
      by_year("Gathered", years, _ => bit_rate(gathered(mode))),
      by_year("Link", years, year => bit_rate(capacity(mode, year))),
      by_year("Sent home", years, year => bit_rate(sent(mode, year))),
      by_year("Lost", years, year => bit_rate(lost(mode, year))),
    ],
  }
}

fn commands(mission: Mission, mode: Mode) -> Section {
  section = Section { title: "Order of switching" }
  order = mission.order_to(mode) catch obstacle {
    return Section { ..section, note: describe_obstacle(obstacle) }
  }

  section.with_order(order, mission.year(), "Back-out", "the present mode")
}

fn year_headings(first: Str, years: [Year]) -> List<Text> {
  ["{first}"] + years.map(year => "{year}")
}

fn by_year(name: Str, years: [Year], figure: fn(Year) -> Text) -> Row {
  Row { cells: ["{name}"] + years.map(figure) }
}
