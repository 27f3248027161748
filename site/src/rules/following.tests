import random
import ./forecast { is_viable }
import ./plan { Change }
import ./review { review }
import ./tradeoffs { offers }

// Flies a few years, and then plans changes to modes that last about as long as they're needed.
fn random_plan(seed: u32) -> (Mission, Plan) {
  var dice = random.new(seed), mission = Mission(), plan = Plan()
  mission.fly_to(2071 + dice.below(3))
  var year = mission.year() + dice.below(2)
  while year <= 2092 and dice.below(8) > 0 {
    choices = offers(year)
    offer = choices[dice.below(choices.size)]
    plan.add(Change { year, mode: offer.mode })
    year += dice.below(offer.years + 1)
  }

  _ = plan.set_years(mission.year(), min(year, 2092))
  (mission, plan)
}

test "a plan holds just when it can be flown, and then sends its commands and its total" {
  set_time_limit(120s)
  var held = 0
  for seed in 0..300 {
    var (mission, plan) = random_plan(u32(seed))
    listed = review(mission, plan)

    // This goes year by year, and knows nothing of legs.
    var mode = mission.present, failure: Int? = none
    for year in mission.year()..=plan.end {
      next = plan.changes.first_where(it => it.year == year)?.mode else mode
      if failure is none and not (is_viable(mode, year) and is_viable(next, year)) {
        failure = year
      }

      mode = next
    }

    if failure is some(year) {
      expect listed.finding == :broken(year) and not has_next_step(mission, plan, listed)
      continue
    }

    held += 1
    orders = listed.figures[listed.figures.size - plan.changes.size..].map(it => it.order)
    var sent = List<Order>()
    while has_next_step(mission, plan, review(mission, plan)) {
      progress = take_step(mission, plan)
      (mission, plan) = (progress.mission, progress.plan)
      if progress.order is some(order) { sent.push(order) }
    }

    expect sent == orders and mission.year() == plan.end
    expect listed.finding == :holds(mission.bits_sent())
  }

  expect 50 < held < 250
}
