const lean = Mode.of([
  :mid_rate, :camera, :plasma_probe, :ray_telescope, :dust_counter, :port_heater, :starboard_heater,
])

test "flying stops in the last year that the mode is viable" {
  var mission = Mission()
  expect mission.last_good_year() == 2073
  mission.fly_to(2072)
  expect mission.year() == 2072
  mission.fly_to(2100)
  expect mission.year() == 2073
  mission.fly_to(2071)
  expect mission.year() == 2073
}

test "a mode that would freeze a line is refused, though there's power for it" {
  var mission = Mission()
  expect mission.switch_to(Mode.of([:low_rate])) fails NotViable {}
  expect mission.present == inherited
}

test "the log has a leg for each run of years, and counts the present one" {
  var mission = Mission()
  mission.fly_to(2073)
  _ = mission.switch_to(lean)
  mission.fly_to(2074)
  expect mission.legs() == [
    Leg { first: 2071, last: 2072, mode: inherited },
    Leg { first: 2073, last: 2074, mode: lean },
  ]
  expect mission.bits_sent() == (1_320 + 1_320 + 850 + 827) * 31_557_600
}
