// Finds the plan that sends the most, among all those that keep the team's terms.
//
// Any viable mode can be reached from any other, so each leg's mode can be chosen by itself. That
// leaves the years of the changes, which are found by working back from the end year.
import ./downlink { bits_between }
import ./generator { Year, first_year }
import ./mission { Mission }
import ./mode { Mode, every_mode }
import ./plan { Change, EndYear, Plan, last_end_year }
import ./terms { Terms }

pub type Suggestion = found(Plan) | none_fits(latest_end: EndYear?)

// A mode, and the last year in which the terms allow it.
data Choice { mode: Mode, last: Int }

// A part of a plan: the changes in some run of years, and the bits that are sent in those years.
data Course { changes: List<Change> = [], bits: Int = 0 }

// A list that's said to be by year has an item for each year from the first to the last end year.
const year_count = last_end_year - first_year + 1

pub fn suggest(mission: Mission, plan: Plan) -> Suggestion {
  require plan.is_from(mission.year())

  (present, end, terms) = (mission.year(), plan.end, plan.terms)
  staying = choice_of(mission.present, present, terms)
  choices =
    every_mode().map(mode => choice_of(mode, present, terms)).filter(it => it.last >= present)

  // One change, made at once, lasts as long as any number of them.
  open = if terms.most_changes == 0 { [staying] } else { choices }
  longest = open.max_by(it => it.last) else return :none_fits(none)
  if longest.last < present { return :none_fits(none) }
  if longest.last < end { return :none_fits(longest.last) }

  // A plan that ends this year sends nothing, so it only changes a mode that isn't allowed.
  if present == end {
    if staying.last >= end { return :found(plan.with_changes([])) }
    return :found(plan.with_changes(best_leg(choices, end, end)?.changes else panic("one lasts")))
  }

  onward = best_courses(choices, end, terms.most_changes)
  first_legs = List.filled_by(year_count, age => stay_until(staying, present, first_year + age))
  best = better(best_joined(first_legs, onward), onward[present - first_year])
  :found(plan.with_changes(best?.changes else panic("the longest choice reaches the end")))
}

// What a mode has to spare only falls, so the terms never allow it again.
fn choice_of(mode: Mode, present: Year, terms: Terms) -> Choice {
  for year in present..=last_end_year {
    if not terms.allows(mode, year) { return Choice { mode, last: year - 1 } }
  }

  Choice { mode, last: last_end_year }
}

fn stay_until(staying: Choice, present: Year, last: Year) -> Course? {
  if not (present < last <= staying.last) { return none }
  Course { bits: bits_between(staying.mode, present, last) }
}

// Changes to the mode that sends the most in these years. Among equals, it takes the least power.
fn best_leg(choices: [Choice], first: Year, last: Year) -> Course? {
  lasting = choices.filter(it => it.last >= last)
  mode = try lasting.max_by(it => (bits_between(it.mode, first, last), -it.mode.load()))?.mode
  Course { changes: [Change { year: first, mode }], bits: bits_between(mode, first, last) }
}

// Returns, by year, the best course from a change in that year to the end.
fn best_courses(choices: [Choice], end: EndYear, most_changes: Int) -> List<Course?> {
  legs = List.filled_by(year_count, age => legs_from(choices, first_year + age, end))
  var onward = List<Course?>.filled(year_count, none)
  onward[end - first_year] = Course {}

  // Each round allows one more change.
  for _ in 0..most_changes {
    onward = legs.map(first_legs => best_joined(first_legs, onward))
    onward[end - first_year] = Course {}
  }

  onward
}

// Returns the best leg that starts in this year, by the year that it ends.
fn legs_from(choices: [Choice], first: Year, end: EndYear) -> List<Course?> {
  List.filled_by(year_count, age => {
    last = first_year + age
    if first < last <= end { best_leg(choices, first, last) } else { none }
  })
}

// Takes legs by the year that they end and courses by the year that they start, and returns the
// best of the pairs that meet.
fn best_joined(legs: [Course?], onward: [Course?]) -> Course? {
  var best: Course? = none
  for age in 0..year_count {
    (some(leg), some(rest)) = (legs[age], onward[age]) else continue
    best = better(best, Course { changes: leg.changes + rest.changes, bits: leg.bits + rest.bits })
  }

  best
}

fn better(take one: Course?, take other: Course?) -> Course? {
  (some(a), some(b)) = (one, other) else return one else other
  if (b.bits, -b.changes.size) > (a.bits, -a.changes.size) { other } else { one }
}
