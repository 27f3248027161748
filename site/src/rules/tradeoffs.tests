import ./forecast { is_viable, years_it_lasts }
import ./generator { available_power }
import ./mission { Mission, inherited }
import ./switching { find_order }

fn all_modes() -> List<Mode> { payloads().flat_map(heater_choices) }

test "the search covers every mode once" {
  expect Set.of(all_modes().map(mode => mode.running())).size == 4 * 64 * 32
}

// The figures come from a separate model, which solved the heat balance exactly.
test "the best offers trade years for data" {
  expect best_offers(2071).map(it => (it.years, it.rate)) == [
    (5, 1_320), (6, 1_260), (8, 1_190), (9, 1_050), (10, 980), (16, 900), (17, 580), (18, 490),
    (20, 420), (22, 0),
  ]
  expect last_possible_year == 2092
  expect best_offers(2093).is_empty()
}

test "no mode beats the best offers, and each lasts as long as it says" (
  devices: List<Device>,
  year: Year,
) {
  mode = Mode.of(devices)
  best = best_offers(year)
  expect best.all(it => it.years == years_it_lasts(it.mode, year))
  if is_viable(mode, year) {
    expect best.any(it => it.years >= years_it_lasts(mode, year) and it.rate >= sent(mode, year))
  }
}

// A generated mode is seldom viable in a generated year, so this tries all of those that are.
test "every viable mode is matched by an offer, and no offer is beaten by another" {
  set_time_limit(120s)
  endings = all_modes().map(mode => (mode, first_failure(mode, first_year)))
  for year in first_year..=last_possible_year {
    best = best_offers(year)
    for (mode, failure) in endings {
      if failure <= year { continue }
      expect best.any(it => it.years >= failure - year and it.rate >= sent(mode, year))
    }

    for i in 1..best.size {
      expect best[i - 1].years < best[i].years and best[i - 1].rate > best[i].rate
    }

    for offer in offers(year) {
      expect offer.years == years_it_lasts(offer.mode, year) and is_viable(offer.mode, year)

      // Of those that tie, the one that takes the least power is offered.
      if best.first_where(it => (it.years, it.rate) == (offer.years, offer.rate)) is some(chosen) {
        expect chosen.mode.load() <= offer.mode.load()
      }
    }
  }
}

test "the best heaters keep the payload, and no others last longer or as long on less" {
  set_time_limit(120s)
  for payload in payloads() {
    choices = heater_choices(payload)
    best = with_best_heaters(choices[choices.size - 1])
    expect choices.has(best.mode)
    for other in choices {
      expect (first_failure(other, first_year), -other.load()) <= (best.fails_in, -best.mode.load())
    }
  }
}

test "the inherited payload lasts longest with no heaters" {
  best = with_best_heaters(inherited)
  expect best
    == Candidate { mode: inherited.with_off(:port_heater).with_off(:keel_heater), fails_in: 2076 }
}

test "every viable mode can be started from nothing, even in its last year" {
  set_time_limit(120s)
  for mode in all_modes() {
    last_year = first_failure(mode, first_year) - 1
    if last_year < first_year { continue }
    expect find_order(Mode.of([]), mode, available_power(last_year)).end() == mode
  }
}

test "the order to every viable draft has a back-out, even with least power to spare" {
  set_time_limit(120s)
  var mission = Mission(), retraced = 0, rerouted = 0
  mission.fly_to(each(2071, 2073))
  for mode in all_modes().filter(it => is_viable(it, mission.year())) {
    back = mission.order_to(mode).back_out()
    expect back.order.start == mode and back.order.end() == inherited
    expect back.order.steps.all(step => step.demand() <= available_power(mission.year()))
    if back.is_retraced { retraced += 1 } else { rerouted += 1 }
  }

  expect retraced > 0 and rerouted > 0
}

test "a flight that takes the best offer each year sends the most that's possible" {
  var mission = Mission()
  for year in first_year..=last_possible_year {
    mission.fly_to(year)
    offer = best_offers(year).first_where(it => it.years > 1 or year == last_possible_year)
    _ = mission.switch_to(offer?.mode else panic("there's nothing to fly"))
  }

  expect mission.year() == 2092
  expect mission.bits_sent() == most_bits_possible(2092)
}
