// Finds the plan that sends the most, among all those that keep the team's terms.
//
// Any viable mode can be reached from any other, so each leg's mode can be chosen by itself. That
// leaves the years of the changes, which are found by working back from the end year.
import ./downlink { bits_between }
import ./generator { Year, first_year }
import ./mission { Mission }
import ./mode { Mode, every_mode }
import ./plan { Change, EndYear, Plan, are_in_order, is_changed_in, last_end_year, stop_year }
import ./review { bits_planned, holds, total_of }
import ./terms { Terms, kept_in_earlier_years }

part proofs/suggestion

pub type Suggestion = found(Plan) | none_fits(latest_end: EndYear?)

// Says that a plan makes few enough changes, and keeps the terms in every year of every leg.
spec fn fits(mission: Mission, changes: [Change], end: EndYear, terms: Terms) -> Bool {
  present = mission.year()
  changes.size <= terms.most_changes
    and are_in_order(changes, end)
    and present <= stop_year(changes, 0, end)
    and (is_changed_in(changes, present) or every year in present..=stop_year(changes, 0, end) {
      terms.are_kept(mission.present, year)
    })
    and every i, change in changes {
      every year in change.year..=stop_year(changes, i + 1, end) {
        terms.are_kept(change.mode, year)
      }
    }
}

pub fn suggest(mission: Mission, plan: Plan) -> Suggestion {
  require plan.is_from(mission.year())

  // A suggestion holds, and keeps all that was asked of it.
  claim if result is :found(best) {
    best.end == plan.end
      and best.terms == plan.terms
      and best.is_from(mission.year())
      and fits(mission, best.changes, plan.end, plan.terms)
      and holds(mission, best)
  }

  // There's one whenever any plan fits, and none of those sends more, or as much in fewer changes.
  claim every other: Plan {
    if other.end == plan.end and fits(mission, other.changes, plan.end, plan.terms) {
      result is :found(best)
        and total_of(mission, best) >= total_of(mission, other)
        and (total_of(mission, best) > total_of(mission, other)
          or best.changes.size <= other.changes.size)
    }
  }

  // Otherwise it names the latest end year of any plan that fits.
  claim if result is :none_fits(latest) { is_latest_end(latest, mission, plan.terms) }

  choices = Choices(plan.terms)
  best =
    best_course(mission, plan.end, choices) else return :none_fits(latest_end(mission, choices))
  :found(plan.with_changes(best.changes))
}

// A mode, and the last year in which the terms allow it.
data Choice { mode: Mode, last: Int }

// What a mode has to spare only falls, so the terms never allow it again.
fn Choice.new(mode: Mode, terms: Terms) -> Choice {
  claim result.mode == mode and result.last <= last_end_year
  claim every year: EndYear { terms.are_kept(mode, year) == (year <= result.last) }

  for year in first_year..last_end_year + 1 {
    if not terms.allows(mode, year) {
      prove every later in year..=last_end_year { not terms.are_kept(mode, later) } by {
        kept_in_earlier_years(terms, mode, year, later)
      }

      return Choice { mode, last: year - 1 }
    }
  }

  Choice { mode, last: last_end_year }
}

// Every mode that the terms allow in some year. The reserves decide which heaters are best, so the
// trade-offs' shorter list won't do.
type Choices { terms: Terms, all: List<Choice> }
  claim every choice in @all {
    choice.last <= last_end_year
      and every year: EndYear { year > choice.last or @terms.are_kept(choice.mode, year) }
  }
  claim every mode: Mode {
    every year: EndYear {
      if @terms.are_kept(mode, year) {
        any choice in @all { choice.mode == mode and year <= choice.last }
      }
    }
  }

fn Choices.new(terms: Terms) -> Choices {
  claim result.terms == terms

  all = every_mode().map(mode => Choice(mode, terms))
  Choices { terms, all: all.filter(choice => choice.last >= first_year) }
}

// One change, made at once, lasts as long as any number of them.
fn latest_end(mission: Mission, choices: Choices) -> EndYear? {
  claim is_latest_end(result, mission, choices.terms)

  staying = Choice(mission.present, choices.terms)
  longest = if choices.terms.most_changes == 0 {
    staying
  } else {
    choices.all.max_by(it => it.last) else staying
  }

  proof longest_lasts_latest(mission, choices.terms, longest)
  if longest.last < mission.year() { none } else { longest.last }
}

// A part of a plan: the changes in some run of years, and the bits that are sent in those years.
data Course { changes: List<Change> = [], bits: Int = 0 }

// A list that's said to be by year has an item for each year from the first to the last end year.
const year_count = last_end_year - first_year + 1

// Returns the best course from the present to the end.
fn best_course(mission: Mission, end: EndYear, choices: Choices) -> Course? {
  require mission.year() <= end
  claim is_best_plan(result, mission, end, choices.terms)

  (present, terms) = (mission.year(), choices.terms)

  // A plan that ends this year sends nothing, so it only changes a mode that isn't allowed.
  if present == end {
    if terms.allows(mission.present, end) { return Course {} }
    return if terms.most_changes == 0 { none } else { best_leg(choices, end, end) }
  }

  onward = best_courses(choices, end)
  staying = List.filled_by(year_count, age => stay_until(mission, first_year + age, terms))
  changing_later = best_joined(staying, onward)
  best = better(changing_later, onward[present - first_year])
  proof best_from_the_present(best, changing_later, staying, onward, mission, end, terms)
  best
}

fn stay_until(mission: Mission, last: EndYear, terms: Terms) -> Course? {
  claim is_stay(result, mission, last, terms)

  if last <= mission.year() or not terms.allows(mission.present, last) { return none }
  Course { bits: bits_between(mission.present, mission.year(), last) }
}

// Changes to the mode that sends the most in these years. Among equals, it takes the least power.
fn best_leg(choices: Choices, first: EndYear, last: EndYear) -> Course? {
  claim is_best_leg(result, first, last, choices.terms)

  lasting = choices.all.filter(it => it.last >= last)
  mode = try lasting.max_by(it => (bits_between(it.mode, first, last), -it.mode.load()))?.mode
  Course { changes: [Change { year: first, mode }], bits: bits_between(mode, first, last) }
}

// Returns the best leg that starts in this year, by the year that it ends.
fn legs_from(choices: Choices, first: EndYear, end: EndYear) -> List<Course?> {
  claim are_best_legs(result, first, end, choices.terms)

  List.filled_by(year_count, age => {
    last = first_year + age
    if first < last <= end { best_leg(choices, first, last) } else { none }
  })
}

// Returns, by year, the best course from a change in that year to the end.
fn best_courses(choices: Choices, end: EndYear) -> List<Course?> {
  claim are_best(result, end, choices.terms.most_changes, choices.terms)

  legs = List.filled_by(year_count, age => legs_from(choices, first_year + age, end))
  var onward = List<Course?>.filled(year_count, none)
  onward[end - first_year] = Course {}

  // Each round allows one more change.
  for count in 0..choices.terms.most_changes {
    invariant are_best(onward, end, count, choices.terms)

    joined = legs.map(first_legs => best_joined(first_legs, onward))
    prove every age in 0..year_count {
      if first_year + age != end {
        is_best(joined[age], first_year + age, end, count + 1, choices.terms)
      }
    } by {
      one_more_change(joined[age], legs[age], onward, first_year + age, end, count, choices.terms)
    }

    onward = joined
    onward[end - first_year] = Course {}
  }

  onward
}

// Takes legs by the year that they end and courses by the year that they start, and returns the
// best of the pairs that meet.
fn best_joined(legs: [Course?], onward: [Course?]) -> Course? {
  require legs.size == year_count and onward.size == year_count
  claim is_best_pair(result, legs, onward, year_count)

  var best: Course? = none
  for age in 0..year_count {
    // It's the best of the pairs that meet before this year.
    invariant is_best_pair(best, legs, onward, age)

    (some(leg), some(rest)) = (legs[age], onward[age]) else continue
    best = better(best, Course { changes: leg.changes + rest.changes, bits: leg.bits + rest.bits })
  }

  best
}

fn better(one: Course?, other: Course?) -> Course? {
  (some(a), some(b)) = (one, other) else return one else other
  if (b.bits, -b.changes.size) > (a.bits, -a.changes.size) { other } else { one }
}
