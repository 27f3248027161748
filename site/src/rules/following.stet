// Flies a plan, one step at a time.
import ./mission { Mission }
import ./plan { Plan }
import ./review { Review }
import ./switching { Order }

// The flight after a step, what's left of the plan, and the commands if a change was sent.
pub data Progress { mission: Mission, plan: Plan, order: Order? }

pub fn has_next_step(mission: Mission, plan: Plan, found: Review) -> Bool {
  found.finding is :holds(_) and (not plan.changes.is_empty() or mission.year() < plan.end)
}

// Flies to the next change and sends it, or to the end year if there's none left.
pub fn next_step(mission: Mission, plan: Plan) -> Progress {
  var flown = mission, rest = plan
  change = plan.changes.first() else {
    flown.fly_to(plan.end)
    return Progress { mission: flown, plan: rest, order: none }
  }

  flown.fly_to(change.year)
  order = flown.switch_to(change.mode)
  rest.remove(change.year)
  Progress { mission: flown, plan: rest, order }
}
