import ./mission { inherited }
import ./plan { Change, EndYear }

// These are the offers "8 years at 1,190 bit/s" and "16 years at 900 bit/s".
const busy = inherited.with_off(:ray_telescope).with_off(:port_heater)

const lean = Mode.of([
  :mid_rate, :camera, :plasma_probe, :ray_telescope, :dust_counter, :port_heater, :starboard_heater,
])

fn reviewed(changes: [(Year, Mode)], end: EndYear) -> Review {
  var plan = Plan()
  for (year, mode) in changes { plan.add(Change { year, mode }) }
  _ = plan.set_years(2071, end)
  review(Mission(), plan)
}

test "a plan that holds has figures for every leg" {
  found = reviewed([(2073, busy), (2078, lean)], 2086)
  expect found.figures.map(it => (it.spare_power, it.spare_warmth / 100))
    == [(836, 61), (11, 13), (375, 0)]
  expect found.figures.map(it => (it.order.start, it.order.end(), it.order.available))
    == [(inherited, inherited, 132_400), (inherited, busy, 128_336), (busy, lean, 118_491)]
  expect found.finding == :holds(found.figures.sum(it => it.bits))
}

test "a mode has to be viable in the year that it's left, and in the end year" {
  late = reviewed([(2073, busy), (2079, lean)], 2086)
  expect (late.finding, late.legs.size, late.figures.size) == (:broken(2079), 3, 1)
  long = reviewed([(2073, busy), (2078, lean)], 2087)
  expect (long.finding, long.legs.size, long.figures.size) == (:broken(2087), 3, 2)
}

test "a change to a frozen mode breaks the plan, even in the end year" {
  expect reviewed([(2072, Mode.of([]))], 2072).finding == :broken(2072)
}
