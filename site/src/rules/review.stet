// Checks a plan against the flight so far, and works out the figures and commands of its legs.
import ./downlink { bits_between }
import ./forecast { first_failure, spare_power, spare_warmth }
import ./generator { Year, available_power }
import ./mission { Leg, Mission }
import ./mode { Mode }
import ./plan { Plan }
import ./switching { Order, find_order }

// What's to spare is the least in any of the leg's years. The order leads from the mode before.
pub data LegFigures { bits: Int, spare_power: Int, spare_warmth: Int, order: Order }

// The total is what "Sent so far" will read in the end year.
pub type Finding = holds(total: Int) | broken(year: Year)

// The figures stop short of the first leg that fails.
pub data Review { legs: List<Leg>, figures: List<LegFigures>, finding: Finding }

pub fn review(mission: Mission, plan: Plan) -> Review {
  require plan.is_from(mission.year())

  legs = plan.legs(mission)
  var figures = List<LegFigures>(), total = mission.bits_sent()
  for i, leg in legs {
    failure = first_failure(leg.mode, leg.first)
    if failure <= leg.last { return Review { legs, figures, finding: :broken(failure) } }

    figures.push(figures_of(leg, if i == 0 { mission.present } else { legs[i - 1].mode }))
    total += figures[i].bits
  }

  Review { legs, figures, finding: :holds(total) }
}

// The power and the warmth only fall, so a leg has least to spare in its last year.
fn figures_of(leg: Leg, before: Mode) -> LegFigures {
  order = find_order(before, leg.mode, available_power(leg.first)) catch _ {
    panic("every viable mode can be started, even from nothing")
  }

  LegFigures {
    bits: bits_between(leg.mode, leg.first, leg.last),
    spare_power: spare_power(leg.mode, leg.last),
    spare_warmth: spare_warmth(leg.mode, leg.last),
    order,
  }
}
