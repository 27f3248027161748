import ./tradeoffs { best_offers }

const lean = Mode.of([
  :mid_rate, :camera, :plasma_probe, :ray_telescope, :dust_counter, :port_heater, :starboard_heater,
])

test "flying stops in the last year that the mode is viable" {
  var mission = Mission()
  expect mission.last_good_year() == 2073
  mission.fly_to(2072)
  expect mission.year() == 2072
  mission.fly_to(2100)
  expect mission.year() == 2073
  mission.fly_to(2071)
  expect mission.year() == 2073
}

test "a mode that would freeze a line is refused, though there's power for it" {
  var mission = Mission()
  expect mission.switch_to(Mode.of([:low_rate])) fails Obstacle.not_viable
  expect mission.present == inherited
}

test "too little power is still the reason for a mode that's too cold as well" {
  var mission = Mission()
  _ = mission.switch_to(lean)
  mission.fly_to(2079)
  cold = Mode.of([:high_rate, :camera, :spectrometer, :plasma_probe, :ray_telescope, :dust_counter])
  expect not is_viable(cold, 2079)
  expect mission.order_to(cold) fails Obstacle.surge(_)
  expect mission.order_to(cold.with_on(:magnetometer)) fails Obstacle.overload
}

test "the log has a stint for each run of years, and counts only those that are finished" {
  var mission = Mission()
  mission.fly_to(2073)
  _ = mission.switch_to(lean)
  mission.fly_to(2074)
  expect mission.stints() == [
    Stint { first: 2071, last: 2072, mode: inherited },
    Stint { first: 2073, last: 2074, mode: lean },
  ]
  expect mission.stints().map(stint => mission.bits_sent_in(stint))
    == [(1_320 + 1_320) * 31_557_600, 850 * 31_557_600]
  expect mission.bits_sent() == (1_320 + 1_320 + 850) * 31_557_600
}

type Move = send(offer: u8) | fly(years: u8)

test "the total and the stints agree with a tally that's kept year by year" (moves: List<Move>) {
  var mission = Mission(), tally = 0
  for move in moves {
    year = mission.year()
    match move {
      :send(offer) => {
        best = best_offers(year)
        _ = mission.switch_to(best[Int(offer) % best.size].mode)
      }
      :fly(years) => mission.fly_to(year + Int(years) % 4)
    }

    for finished in year..mission.year() { tally += bits_in_year(mission.present, finished) }
    expect mission.bits_sent() == tally
    expect mission.stints().sum(stint => mission.bits_sent_in(stint)) == tally
  }
}
