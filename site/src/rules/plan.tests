import ./mission { inherited }
import ./tradeoffs { last_possible_year }

const quiet = inherited.with_off(:dust_counter)
const blind = inherited.with_off(:camera)

expect last_end_year == last_possible_year

fn plan_of(changes: [(Year, Mode)]) -> Plan {
  var plan = Plan()
  for (year, mode) in changes { plan.add(Change { year, mode }) }
  plan
}

test "changes are kept in order, and a year's second replaces its first" {
  var plan = plan_of([(2080, quiet), (2073, quiet), (2092, quiet), (2080, blind)])
  expect plan.changes.map(it => (it.year, it.mode)) == [(2073, quiet), (2080, blind), (2092, quiet)]
  plan.remove(2080)
  expect plan.changes.map(it => it.year) == [2073, 2092]
}

test "a plan keeps the changes in its first and last years, and drops those beyond" {
  var plan = plan_of([(2072, quiet), (2073, blind), (2077, quiet), (2078, blind)])
  expect plan.set_years(2073, 2077).map(it => it.year) == [2072, 2078]
  expect (plan.end, plan.changes.map(it => it.year)) == (2077, [2073, 2077])
}

test "the end year never falls behind the present" {
  var plan = Plan()
  _ = plan.set_years(2080, 2075)
  expect plan.end == 2080
}

test "the legs start with the present mode, unless that's changed this year" {
  expect Plan().legs(Mission()) == [Leg { start: 2071, stop: 2092, mode: inherited }]
  expect plan_of([(2073, quiet), (2092, blind)]).legs(Mission()) == [
    Leg { start: 2071, stop: 2073, mode: inherited },
    Leg { start: 2073, stop: 2092, mode: quiet },
    Leg { start: 2092, stop: 2092, mode: blind },
  ]
  expect plan_of([(2071, quiet)]).legs(Mission()) == [Leg { start: 2071, stop: 2092, mode: quiet }]
}
