// Flies a plan, one step at a time.
import ./generator { Year }
import ./mission { Mission }
import ./plan { Plan, stop_year }
import ./review { Review, holds, is_viable_in, review, total_of }
import ./switching { Order }

// The flight after a step, what's left of the plan, and the commands if a change was sent.
pub data Progress { mission: Mission, plan: Plan, order: Order? }

pub fn has_next_step(mission: Mission, plan: Plan, found: Review) -> Bool {
  found.finding is :holds(_) and (not plan.changes.is_empty() or mission.year() < plan.end)
}

// What the next step will do, or why there's none.
pub type NextStep = send(year: Year, commands: Int) | fly(year: Year) | broken | finished

pub fn foresee_step(mission: Mission, plan: Plan, found: Review) -> NextStep {
  claim (result is :send(_, _) | :fly(_)) == has_next_step(mission, plan, found)
  claim (result is :broken) == (found.finding is :broken(_))

  if found.finding is :broken(_) { return :broken }
  change = plan.changes.first() else {
    return if mission.year() < plan.end { :fly(plan.end) } else { :finished }
  }

  // The changes have the last of the legs.
  :send(change.year, found.figures[found.figures.size - plan.changes.size].order.steps.size)
}

// Flies to the next change and sends it, or to the end year if there's none left.
pub fn take_step(mission: Mission, plan: Plan) -> Progress {
  require plan.is_from(mission.year())

  // A plan that holds is never refused, and the step sends the first change's listed commands.
  claim if review(mission, plan) returns listed and listed.finding is :holds(_) {
    succeeds and result.order == listed.order_for(plan, 0)
  }

  // It does just what was foreseen.
  claim if review(mission, plan) returns listed
      and foresee_step(mission, plan, listed) returns :send(year, commands) {
    succeeds and result.mission.year() == year and result.order?.steps.size == commands
  }

  claim if review(mission, plan) returns listed
      and foresee_step(mission, plan, listed) returns :fly(year) {
    succeeds and result.mission.year() == year and result.order is none
  }

  // It gets to the change's year or the end year, and the rest still holds, with the same total.
  claim if succeeds and holds(mission, plan) {
    result.mission.year() == stop_year(plan.changes, 0, plan.end)
      and result.mission.present == (plan.changes.first()?.mode else mission.present)
      and result.plan.changes == plan.changes[min(1, plan.changes.size)..]
      and result.plan.end == plan.end
      and result.plan.is_from(result.mission.year())
  }

  claim if succeeds and holds(mission, plan) {
    holds(result.mission, result.plan)
      and total_of(result.mission, result.plan) == total_of(mission, plan)
  }

  // The later changes are still listed with the same commands.
  claim if review(mission, plan) returns listed
      and listed.finding is :holds(_)
      and succeeds
      and review(result.mission, result.plan) returns rest {
    every i in 1..plan.changes.size {
      rest.order_for(result.plan, i - 1) == listed.order_for(plan, i)
    }
  }

  // After the last step, that total is what has been sent.
  claim if succeeds
      and holds(mission, plan)
      and result.plan.changes.is_empty()
      and result.mission.year() == plan.end {
    result.mission.bits_sent() == total_of(mission, plan)
  }

  var flown = mission
  change = plan.changes.first() else {
    flown.fly_to(plan.end)
    return Progress { mission: flown, plan, order: none }
  }

  flown.fly_to(change.year)
  prove if holds(mission, plan) {
    is_viable_in(mission, plan, change.year) and flown.year() == change.year
  }

  order = flown.switch_to(change.mode)
  rest = plan.with_changes(plan.changes[1..])
  Progress { mission: flown, plan: rest, order }
}
