// Checks a plan against the flight so far, and works out the figures and commands of its legs.
import ./craft { Bay }
import ./downlink { bits_between }
import ./forecast { first_failure, is_viable, less_to_spare_with_age, spare_power, spare_warmth }
import ./generator { Year, available_power }
import ./mission { Mission }
import ./mode { Mode }
import ./plan { Change, Leg, Plan, stop_year }
import ./switching { Order, find_order }
import ./thermal { temperature }

// What's to spare is the least in any of the leg's years. The order leads from the mode before.
pub data LegFigures { bits: Int, spare_power: Int, spare_warmth: Int, order: Order }

// The total is what "Sent so far" will read in the end year.
pub type Finding = holds(total: Int) | broken(year: Year)

// The figures stop short of the first leg that fails.
pub data Review { legs: List<Leg>, figures: List<LegFigures>, finding: Finding }

spec fn is_fuel_warm(mode: Mode, year: Year) -> Bool {
  every bay: Bay {
    bay is :command | :radio | :optics or temperature(mode, year, bay) >= 5_000
  }
}

// Says that each mode that's in use in a year is viable in it. A mode is in use from the year that
// it's sent to the year that it's left, both included.
pub spec fn is_viable_in(mission: Mission, plan: Plan, year: Year) -> Bool {
  (year > stop_year(plan.changes, 0, plan.end) or is_viable(mission.present, year))
    and every i, change in plan.changes {
      if change.year <= year <= stop_year(plan.changes, i + 1, plan.end) {
        is_viable(change.mode, year)
      }
    }
}

pub spec fn holds(mission: Mission, plan: Plan) -> Bool {
  every year in mission.year()..=plan.end { is_viable_in(mission, plan, year) }
}

// Returns the bits that are sent from the year of the first change until the end year.
pub spec fn bits_planned(changes: [Change], end: Year) -> Int {
  change = changes.first() else return 0
  bits_between(change.mode, change.year, stop_year(changes, 1, end))
    + bits_planned(changes[1..], end)
}

pub spec fn total_of(mission: Mission, plan: Plan) -> Int {
  mission.bits_sent()
    + bits_between(mission.present, mission.year(), stop_year(plan.changes, 0, plan.end))
    + bits_planned(plan.changes, plan.end)
}

// Returns the order that's listed for a change, in a plan that holds.
pub spec fn Review.order_for(self, plan: Plan, index: Int) -> Order? {
  @figures.get(@figures.size - plan.changes.size + index)?.order
}

// Says that each change's commands lead from the mode before it, on the power of its own year.
pub spec fn Review.lists_commands(self, mission: Mission, plan: Plan) -> Bool {
  every i, change in plan.changes {
    before = if i == 0 { mission.present } else { plan.changes[i - 1].mode }
    find_order(before, change.mode, available_power(change.year)) returns order
      and @order_for(plan, i) == order
  }
}

pub fn review(mission: Mission, plan: Plan) -> Review {
  require plan.is_from(mission.year())
  claim result.legs == plan.legs(mission)
  claim (result.finding is :holds(_)) == holds(mission, plan)
  claim if result.finding is :holds(total) {
    total == total_of(mission, plan) and result.figures.size == result.legs.size
  }

  // A broken plan names the first year that fails, and its figures stop at the leg that does.
  claim if result.finding is :broken(failure) {
    not is_viable_in(mission, plan, failure)
      and every year in mission.year()..failure { is_viable_in(mission, plan, year) }
  }

  claim if result.finding is :broken(failure) {
    result.figures.size < result.legs.size
      and result.legs[result.figures.size].start <= failure <= result.legs[result.figures.size].stop
      and not is_viable(result.legs[result.figures.size].mode, failure)
  }

  claim every i, figures in result.figures {
    figures
      == figures_of(result.legs[i], if i == 0 { mission.present } else { result.legs[i - 1].mode })
  }

  claim if result.finding is :holds(_) { result.lists_commands(mission, plan) }

  // No leg with figures, and so none of a plan that holds, ever leaves a fuel line too cold.
  claim every leg in result.legs[..result.figures.size] {
    every year in leg.start..=leg.stop { is_fuel_warm(leg.mode, year) }
  }

  // No command takes more than its own year's power, or switches off the receiver.
  claim every i, figures in result.figures {
    every step in figures.order.steps {
      step.demand() <= available_power(result.legs[i].start) and step.after.is_on(:receiver)
    }
  }

  legs = plan.legs(mission)
  var figures = List<LegFigures>(), total = mission.bits_sent()
  spec extra = legs.size - plan.changes.size
  for i, leg in legs {
    invariant if i < extra {
      total == mission.bits_sent()
    } else {
      total + bits_planned(plan.changes[i - extra..], plan.end) == total_of(mission, plan)
    }

    failure = first_failure(leg.mode, leg.start)
    if failure <= leg.stop { return Review { legs, figures, finding: :broken(failure) } }

    figures.push(figures_of(leg, if i == 0 { mission.present } else { legs[i - 1].mode }))
    total += figures[i].bits
  }

  Review { legs, figures, finding: :holds(total) }
}

// The power and the warmth only fall, so a leg has least to spare in the year that it stops.
fn figures_of(leg: Leg, before: Mode) -> LegFigures {
  claim find_order(before, leg.mode, available_power(leg.start)) returns order
    and result.order == order
  claim result.order.start == before and result.order.available == available_power(leg.start)
  claim result.order.end().is_within(leg.mode) and leg.mode.is_within(result.order.end())
  claim result.bits == bits_between(leg.mode, leg.start, leg.stop)
  claim result.spare_power == spare_power(leg.mode, leg.stop)
    and result.spare_warmth == spare_warmth(leg.mode, leg.stop)
  claim every year in leg.start..=leg.stop {
    result.spare_power <= spare_power(leg.mode, year)
      and result.spare_warmth <= spare_warmth(leg.mode, year)
  } by {
    less_to_spare_with_age(leg.mode, year, leg.stop)
  }

  order = find_order(before, leg.mode, available_power(leg.start)) catch _ {
    panic("every viable mode can be started, even from nothing")
  }

  LegFigures {
    bits: bits_between(leg.mode, leg.start, leg.stop),
    spare_power: spare_power(leg.mode, leg.stop),
    spare_warmth: spare_warmth(leg.mode, leg.stop),
    order,
  }
}
