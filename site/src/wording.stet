// Puts the rules' figures into words.
import ./rules/craft { cold_limit, fuel_limit }
import ./rules/following { NextStep }
import ./rules/forecast { Fault, faults, spare_power }
import ./rules/generator { Year }
import ./rules/mode { Mode }
import ./rules/plan { Change }
import ./rules/review { LegFigures, Review }
import ./rules/suggestion { Suggestion }
import ./rules/switching { Obstacle, Order }
import ./rules/terms { Terms }
import ./rules/thermal { line_temperature, temperature }

pub fn watts(power: Int) -> Text { "{tenths((power + 50).floor_div(100))} W" }

pub fn milliwatts(power: Int) -> Text { "{sign(power)}{power.abs().with_commas()} mW" }

// This rounds down, so that a line just under its limit never reads as if it had reached it.
pub fn degrees(millidegrees: Int) -> Text { "{tenths(millidegrees.floor_div(100))}°" }

pub fn temperature_change(millidegrees: Int) -> Text {
  "{if millidegrees < 0 { "▼" } else { "▲" }}{tenths((millidegrees.abs() + 50) / 100)}"
}

pub fn bit_rate(rate: Int) -> Text { "{rate.with_commas()} bit/s" }

pub fn gigabits(bits: Int) -> Text { "{tenths((bits + 50_000_000) / 100_000_000)} Gbit" }

pub fn years(count: Int) -> Text { count.with_noun("year", "years") }

pub fn command_count(count: Int) -> Text { count.with_noun("command", "commands") }

pub fn lifetime(count: Int) -> Text {
  if count == 0 { "Not viable" } else { "Lasts {years(count)}" }
}

pub fn describe_fault(fault: Fault, mode: Mode, year: Year) -> Text {
  match fault {
    :power => "The generator is {milliwatts(-spare_power(mode, year))} short."
    :cold_line(line) => too_cold(line.label, line_temperature(mode, year, line), fuel_limit)
    :cold_device(device) => {
      limit = cold_limit(device) else panic("only a device with a limit can be too cold")
      too_cold(device.label, temperature(mode, year, device.bay), limit)
    }
  }
}

pub fn describe_obstacle(obstacle: Obstacle) -> Text {
  match obstacle {
    :overload => "This mode takes more power than there is, so no order of switching can reach it."
    :surge(device) => "There's too little power for the {device.label.lower_ascii()}'s start-up surge, even with other devices paused."
    :not_viable => "There's no order of switching, because this mode isn't viable."
  }
}

// A device that's on at both ends of an order has a step only because it was paused.
pub fn describe_step(order: Order, index: Size) -> Text {
  step = order.steps[index]
  is_kept = order.start.is_on(step.device) and order.end().is_on(step.device)
  "{verb(is_kept, step.is_start())} the {step.device.label.lower_ascii()}"
}

pub fn numbered_step(order: Order, index: Size) -> Text {
  "{index + 1}. {describe_step(order, index)}"
}

table verb(is_kept: Bool, is_start: Bool) -> Str {
  false | false => "Switch off"
  false | true  => "Switch on"
  true  | false => "Pause"
  true  | true  => "Resume"
}

pub fn describe_finding(review: Review, end: Year) -> Text {
  match review.finding {
    :holds(total) => "Holds to {end}, with {gigabits(total)} sent in all."
    :broken(year) => "Broken in {year}."
  }
}

// Two modes are in use in the year of a change, and both may fail in it.
pub fn describe_faults(review: Review) -> List<Text> {
  :broken(year) = review.finding else return []
  var lines = List<Text>()
  for i, leg in review.legs[review.figures.size..] {
    if leg.start > year { break }
    when = if i == 0 { "" } else { "After the change in {year}: " }
    lines += faults(leg.mode, year).map(fault => "{when}{describe_fault(fault, leg.mode, year)}")
  }

  lines
}

pub fn year_span(first: Year, last: Year) -> Text {
  if first == last { "{first}" } else { "{first}–{last}" }
}

pub fn describe_figures(figures: LegFigures) -> Text {
  spare = "{milliwatts(figures.spare_power)} and {degrees(figures.spare_warmth)}"
  "Sends {gigabits(figures.bits)}, with {spare} to spare."
}

// Names each reserve that a leg doesn't keep.
pub fn reserve_marks(figures: LegFigures, terms: Terms) -> List<Text> {
  var marks = List<Text>()
  if not terms.has_power(figures.spare_power) { marks.push("Below the power reserve") }
  if not terms.has_warmth(figures.spare_warmth) { marks.push("Below the warmth reserve") }
  marks
}

// This stands in for an order that has no commands.
pub const already_in_mode = "The probe is already in this mode."

pub fn describe_commands(order: Order, year: Year) -> Text {
  if order.steps.is_empty() { return already_in_mode }
  count = command_count(order.steps.size)
  "{count} in {year}, when the generator gives {milliwatts(order.available)}:"
}

pub fn describe_next_step(step: NextStep, present: Year) -> Text {
  match step {
    :send(year, 0) if year == present =>
      "Sends no commands this year, as the probe is already in the planned mode."
    :send(year, 0) =>
      "Flies to {year} and sends no commands, as the probe is already in the planned mode."
    :send(year, count) if year == present => "Sends {command_count(count)} this year."
    :send(year, count) => "Flies to {year} and sends {command_count(count)}."
    :fly(year) => "Flies to {year}, the end year, and sends no commands."
    :broken => "The plan is broken, so it can't be followed."
    :finished => "The plan is finished."
  }
}

pub fn describe_suggestion(suggestion: Suggestion) -> Text {
  match suggestion {
    :found(plan) => "The best plan makes {plan.changes.size.with_noun("change", "changes")}."
    :none_fits(some(latest)) => "No plan fits. The latest end year that would is {latest}."
    :none_fits(none) => "No plan fits, whatever the end year."
  }
}

pub fn describe_dropped(dropped: [Change]) -> Text {
  listed = dropped.map(change => "{change.year}").join(", ")
  if dropped.size == 1 {
    "The change for {listed} is outside the plan's years, and was dropped."
  } else {
    "The changes for {listed} are outside the plan's years, and were dropped."
  }
}

fn too_cold(label: Str, settled: Int, limit: Int) -> Text {
  "The {label.lower_ascii()} is at {degrees(settled)}, below its limit of {degrees(limit)}."
}

fn sign(number: Int) -> Str {
  if number < 0 { "−" } else { "" }
}

fn tenths(count: Int) -> Text {
  "{sign(count)}{(count.abs() / 10).with_commas()}.{count.abs() % 10}"
}

expect watts(9_450) == "9.5 W"
expect milliwatts(-1_169) == "−1,169 mW"
expect degrees(4_999) == "4.9°"
expect degrees(-1) == "−0.1°"
