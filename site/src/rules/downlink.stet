// Weighs the data that a mode gathers against what it can send home. Rates are in bits a second.
import ./craft { Device }
import ./generator { Year, final_year, first_year }
import ./mode { Mode }

const first_distance = 140
const seconds_a_year = 31_557_600

// Returns how far the probe is from home, in astronomical units.
pub fn distance(year: Year) -> Int { first_distance + 2 * (year - first_year) }

pub fn gathered(mode: Mode) -> Int {
  Device.all.sum(device => {
    if device.role == :instrument and mode.is_on(device) { Int(device.rate) } else { 0 }
  })
}

// The signal fades with the square of the distance, and the rate falls with it.
pub fn link_rate(transmitter: Device, year: Year) -> Int {
  Int(transmitter.rate) * first_distance * first_distance / (distance(year) * distance(year))
}

pub fn capacity(mode: Mode, year: Year) -> Int { link_rate(mode.transmitter() else return 0, year) }

// The probe has no recorder, so what doesn't fit in the link is lost.
pub fn sent(mode: Mode, year: Year) -> Int { min(gathered(mode), capacity(mode, year)) }

pub fn lost(mode: Mode, year: Year) -> Int { gathered(mode) - sent(mode, year) }

pub fn bits_in_year(mode: Mode, year: Year) -> Int {
  claim never panics
  claim 0 <= result <= Device.high_rate.rate * seconds_a_year

  sent(mode, year) * seconds_a_year
}

// Adds up the bits sent home from `start` until just before `end`.
pub fn bits_between(mode: Mode, start: Year, end: Year) -> Int {
  claim never panics
  claim result >= 0
  claim result == range_list(start, end).sum(year => bits_in_year(mode, year))

  var bits = 0
  for year in start..end { bits += bits_in_year(mode, year) }
  bits
}

pub proof fn one_year_longer(mode: Mode, start: Year, end: Year) {
  require start <= end < final_year
  claim bits_between(mode, start, end + 1)
    == bits_between(mode, start, end) + bits_in_year(mode, end)
}
