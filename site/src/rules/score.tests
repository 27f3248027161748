import ./craft { Device }
import ./downlink { sent }
import ./forecast { first_failure }
import ./generator { first_year }
import ./mode { Mode }
import ./tradeoffs { last_possible_year }

// Returns all 8,192 modes, each with the year that it fails.
fn endings() -> List<(Mode, Int)> {
  var modes = [Mode.of([])] + Device.all[2..5].map(radio => Mode.of([radio]))
  for device in Device.all[5..] { modes += modes.map(mode => mode.with_on(device)) }
  modes.map(mode => (mode, Int(first_failure(mode, first_year))))
}

// Any viable mode can be reached from any other, so the best flight takes the best mode each year.
test "in every year, the best flight there is scores 100, and one that sends less doesn't" {
  set_time_limit(120s)
  modes = endings()
  var mission = Mission()
  for year in first_year..=last_possible_year {
    viable = modes.filter(it => it.1 > year).sorted_by(it => -sent(it.0, year))
    _ = mission.switch_to(viable[0].0)
    best = mission.bits_sent()
    expect Score.of(mission) == Score { bits: best, perfect_bits: best, share: 100 }

    if viable.first_where(it => sent(it.0, year) < sent(viable[0].0, year)) is some((next, _)) {
      _ = mission.switch_to(next)
      expect Score.of(mission).perfect_bits == best and Score.of(mission).share < 100
    }

    if viable.first_where(it => it.1 > year + 1) is some((lasting, _)) {
      _ = mission.switch_to(lasting)
      mission.fly_to(year + 1)
    }
  }

  expect mission.year() == 2092
}
