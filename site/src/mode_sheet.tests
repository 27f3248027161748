import ./rules/generator { first_year }
import ./rules/tradeoffs { last_possible_year, offers }

test "in every year, each offer adds just what its sheet promised by its last good year" {
  set_time_limit(120s)
  var mission = Mission()
  for year in first_year..=last_possible_year {
    for offer in offers(year) {
      var flown = copy mission
      _ = flown.switch_to(offer.mode)
      flown.fly_to(last_possible_year)
      added = gigabits(flown.bits_sent() - mission.bits_sent())
      expect mode_sheet(mission, offer.mode).verdict.contains("sends home {added}")
    }

    longest = offers(year).max_by(it => it.years) else panic("there's nothing to fly")
    _ = mission.switch_to(longest.mode)
    mission.fly_to(year + 1)
  }

  expect mission.year() == 2092
}
