import ./craft { Device }
import ./downlink { sent }
import ./forecast { first_failure }
import ./generator { first_year }
import ./mode { Mode }
import ./tradeoffs { last_possible_year }

// Returns all 8,192 modes, each with the year that it fails.
fn endings() -> List<(Mode, Int)> {
  var modes = [Mode.of([])] + Device.all[2..5].map(radio => Mode.of([radio]))
  for device in Device.all[5..] { modes += modes.map(mode => mode.with_on(device)) }
  modes.map(mode => (mode, Int(first_failure(mode, first_year))))
}

// Any viable mode can be reached from any other, so the best flight takes the best mode each year.
test "in every year, the best flight there is scores 100, and one that sends less doesn't" {
  set_time_limit(120s)
  modes = endings()
  var mission = Mission()
  expect Score.of(mission) is none
  for year in first_year..last_possible_year {
    lasting = modes.filter(it => it.1 > year + 1).sorted_by(it => -sent(it.0, year))
    worse = lasting.first_where(it => sent(it.0, year) < sent(lasting[0].0, year))
    var other = copy mission
    _ = mission.switch_to(lasting[0].0)
    mission.fly_to(year + 1)
    best = mission.bits_sent()
    expect Score.of(mission) == Score { bits: best, perfect_bits: best, share: 100 }

    if worse is some((next, _)) {
      _ = other.switch_to(next)
      other.fly_to(year + 1)
      expect Score.of(other) is some(score) and score.perfect_bits == best and score.share < 100
    }
  }

  expect mission.year() == 2092
}
