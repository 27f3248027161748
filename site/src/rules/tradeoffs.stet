// Searches all the modes for the ones that are worth flying.
import ./craft { Device, devices_with_role }
import ./downlink { bits_in_year, sent }
import ./forecast { first_failure }
import ./generator { Year, first_year }
import ./mode { Mode }

// A mode never recovers, so the year that it fails is the same whenever it's started.
pub data Candidate { mode: Mode, fails_in: Year }

// Returns the mode with each subset of these devices added to it.
fn combinations(base: Mode, devices: [Device]) -> List<Mode> {
  var modes: List<Mode> = [base]
  for device in devices { modes += modes.map(mode => mode.with_on(device)) }
  modes
}

// A payload is a choice of instruments and of a transmitter mode, with no heaters.
fn payloads() -> List<Mode> {
  radios = [Mode.of([])] + devices_with_role(:transmitter).map(radio => Mode.of([radio]))
  radios.flat_map(radio => combinations(radio, devices_with_role(:instrument)))
}

fn heater_choices(payload: Mode) -> List<Mode> { combinations(payload, devices_with_role(:heater)) }

// Keeps the mode's instruments and transmitter, and picks the heaters that make them last longest.
// Among equals, it takes the least power.
pub fn with_best_heaters(mode: Mode) -> Candidate {
  claim result.fails_in == first_failure(result.mode, first_year)

  payload = Mode.of(mode.running().filter(device => device.role != :heater))
  candidates = heater_choices(payload)
    .map(it => Candidate { mode: it, fails_in: first_failure(it, first_year) })
  candidates.max_by(it => (it.fails_in, -it.mode.load()))
    else panic("having no heaters is a choice")
}

// Heaters don't change what's sent, so only the best for each payload can be worth flying. The
// build tries all 8,192 modes to find these.
const catalog = payloads().map(with_best_heaters)

// The last year in which any mode is viable, as the probe's figures work out. A plan has a fixed
// limit of its own, `last_end_year`.
pub const last_possible_year: Year = (catalog.map(it => it.fails_in).max() else first_year) - 1

// A candidate as it stands in some year. The rate is the bits a second that it sends home.
pub data Offer { mode: Mode, years: Int, rate: Int }

pub fn offers(year: Year) -> List<Offer> {
  catalog
    .filter(it => it.fails_in > year)
    .map(it => Offer { mode: it.mode, years: it.fails_in - year, rate: sent(it.mode, year) })
}

// Returns the offers that no other beats in both years and rate, from the shortest-lived on.
pub fn best_offers(year: Year) -> List<Offer> {
  var best = List<Offer>()
  for offer in offers(year).sorted_by(it => (-it.years, -it.rate, it.mode.load())) {
    if offer.rate > (best.last()?.rate else -1) { best.push(offer) }
  }

  best.reversed()
}

// The most that a flight can send before the present year, and still reach it. Each year's mode has
// to last into the next.
pub fn most_bits_possible(present: Year) -> Int {
  var bits = 0
  for year in first_year..present {
    lasting = catalog.filter(it => it.fails_in > year + 1)
    bits += lasting.map(it => bits_in_year(it.mode, year)).max() else 0
  }

  bits
}
