import random
import ./craft { Device, devices_with_role }
import ./downlink { bits_in_year }
import ./forecast { is_viable, spare_warmth }
import ./generator { available_power }
import ./review { review }
import ./tradeoffs { offers }
import ../wording { gigabits }

fn asked(end: EndYear, terms: Terms) -> Plan {
  var plan = Plan()
  _ = plan.set_years(2071, end)
  plan.terms = terms
  plan
}

fn outcome(end: EndYear, terms: Terms) -> Text {
  match suggest(Mission(), asked(end, terms)) {
    :found(plan) => match review(Mission(), plan).finding {
      :holds(total) => "{gigabits(total)} in {plan.changes.size}"
      :broken(year) => "broken in {year}"
    }
    :none_fits(some(latest)) => "only to {latest}"
    :none_fits(none) => "never"
  }
}

test outcome {
  2092, Terms {}                                        => "533.8 Gbit in 14"
  2092, Terms { most_changes: 4 }                       => "477.8 Gbit in 4"
  2092, Terms { most_changes: 3 }                       => "443.2 Gbit in 3"
  2092, Terms { most_changes: 1 }                       => "83.3 Gbit in 1"
  2092, Terms { most_changes: 0 }                       => "only to 2073"
  2073, Terms { most_changes: 0, power_reserve: 836 }   => "83.3 Gbit in 0"
  2073, Terms { most_changes: 0, power_reserve: 837 }   => "only to 2072"
  2071, Terms { power_reserve: 4_900 }                  => "0.0 Gbit in 0"
  2071, Terms { power_reserve: 4_901 }                  => "0.0 Gbit in 1"
  2071, Terms { power_reserve: 4_901, most_changes: 0 } => "never"
  2092, Terms { power_reserve: 50_000, warmth_reserve: 20 } => "never"
}

// What a flight has come to: the bits that it has sent, and minus the changes that it has made.
type Merit = (Int, Int)

fn is_fit(mode: Mode, year: Year, terms: Terms) -> Bool {
  available_power(year) - mode.load() >= terms.power_reserve
    and terms.ticked.running().all(device => mode.is_on(device))
    and is_viable(mode, year)
    and spare_warmth(mode, year) >= 1000 * terms.warmth_reserve
}

// A plain model, which flies every mode forward a year at a time, after each number of changes.
// It returns the best merit for each end year from the present on, for as long as there is one.
fn model_merits(mission: Mission, terms: Terms) -> List<Merit> {
  modes = every_mode()
  start = modes.find(mission.present) else panic("it's a mode")
  var merits = List<Merit>()

  // These are the bits sent by each number of changes and each mode, or -1 if there's no way there.
  var sent = List.filled(terms.most_changes + 1, List.filled(modes.size, -1))
  sent[0][start] = mission.bits_sent()
  for year in mission.year()..=2092 {
    fit = modes.map(mode => is_fit(mode, year, terms))
    var best: Merit? = none, before_change = -1
    for count, edit row in sent {
      // A mode that's left this year has to be fit in it, unless the plan never uses it.
      var most = -1
      for i, edit bits in row {
        if fit[i] or year == mission.year() { most = max(most, bits) }
        bits = if fit[i] { max(bits, before_change) } else { -1 }
        if bits < 0 { continue }
        best = max(best else (bits, -count), (bits, -count))
        bits += bits_in_year(modes[i], year)
      }

      before_change = most
    }

    merits.push(best else break)
  }

  merits
}

test "a suggestion keeps its terms, and matches a model that flies every mode" {
  set_time_limit(120s)
  var dice = random.new(each(0..16)), mission = Mission()
  if dice.below(2) == 0 {
    _ = mission.switch_to(offers(2071)[dice.below(offers(2071).size)].mode)
    mission.fly_to(2071 + dice.below(12))
  }

  terms = Terms {
    power_reserve: [0, dice.below(3_000), dice.below(20_000)][dice.below(3)],
    warmth_reserve: [0, dice.below(3), dice.below(10)][dice.below(3)],
    most_changes: [21, dice.below(6)][min(1, dice.below(4))],
    ticked: Mode.of(devices_with_role(:instrument).filter(_ => dice.below(5) == 0)),
  }

  merits = model_merits(mission, terms)
  latest: Int? = if merits.is_empty() { none } else { mission.year() + merits.size - 1 }
  for end in [mission.year(), latest else 2092, mission.year() + dice.below(10), 2092] {
    if end > 2092 { continue }
    match suggest(mission, asked(end, terms)) {
      :none_fits(named) => expect end >= mission.year() + merits.size and named == latest
      :found(plan) => {
        :holds(total) = review(mission, plan).finding else panic("the suggestion is broken")
        expect (total, -plan.changes.size) == merits.get(end - mission.year())
        expect plan.end == end and plan.terms == terms
        for leg in plan.legs(mission) {
          for year in leg.start..=leg.stop { expect is_fit(leg.mode, year, terms) }
        }
      }
    }
  }
}
