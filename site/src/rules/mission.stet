// The flight so far: the mode that the probe has been in each year, up to the present.
import json { Json }
import ./downlink { bits_between, bits_in_year, one_year_longer }
import ./forecast { first_failure, is_viable }
import ./generator { Year, available_power, final_year, first_year }
import ./mode { Mode }
import ./switching { Obstacle, Order, find_order }

// The mode that the team inherits: everything gathering, and only three years left.
pub const inherited = Mode.of([
  :high_rate, :camera, :spectrometer, :plasma_probe, :magnetometer, :ray_telescope, :dust_counter,
  :port_heater, :keel_heater,
])

pub type Mission { pub readonly past: List<Mode>, pub readonly present: Mode }
  // The probe has never been left in a mode that wasn't viable, and isn't in one now.
  claim first_year + @past.size <= final_year
  claim every age, mode in @past { is_viable(mode, first_year + age) }
  claim is_viable(@present, first_year + @past.size)
  // Data that has reached home can't go back.
  claim every method { @bits_sent() >= old @bits_sent() }

pub Mission is Json {
  version = 2
  fn upgrade(take old: MissionV1) -> Mission { old.viable_part() }
}

// The first version rounded temperatures either way, so it could fly a mode for a year too long.
data MissionV1 { past: List<Mode>, present: Mode }
pub MissionV1 is Json

// Returns the flight as it stood just before its first year that isn't viable, or else a new one.
fn MissionV1.viable_part(self) -> Mission {
  claim never panics

  // A flight that was viable all along is kept whole.
  claim if @past.size <= final_year - first_year
      and is_viable(@present, first_year + @past.size)
      and (every age, mode in @past { is_viable(mode, first_year + age) }) {
    result.past == @past and result.present == @present
  }

  var mission = Mission()
  for age in 0..=min(@past.size, final_year - first_year) {
    mode = @past.get(age) else @present
    if not is_viable(mode, first_year + age) { break }
    mission = Mission { past: @past[..age], present: mode }
  }

  mission
}

const first_mission = Mission { past: [], present: inherited }

pub fn Mission.new() -> Mission { first_mission }

pub fn Mission.year(self) -> Year { first_year + @past.size }

pub fn Mission.order_to(self, mode: Mode) -> Order {
  claim if succeeds {
    result.start == @present and result.available == available_power(@year())
  }

  claim if succeeds {
    result.end().is_within(mode) and mode.is_within(result.end())
  }

  // No command is ever given for a mode that isn't viable.
  claim if succeeds { is_viable(mode, @year()) }

  // It only gives up on a viable one if no order at all would get there on this year's power.
  claim if fails and is_viable(mode, @year()) {
    every other: Order { not other.leads(@present, mode, available_power(@year())) }
  }

  // A viable one gets the order that a plan would list for it.
  claim if is_viable(mode, @year())
      and find_order(@present, mode, available_power(@year())) returns order {
    succeeds and result == order
  }

  // Too little power is the more exact reason, so it comes first.
  order = find_order(@present, mode, available_power(@year()))
  if not is_viable(mode, @year()) { fail Obstacle.not_viable }
  order
}

// Puts the probe in a new mode, and returns the commands that took it there.
pub fn Mission.switch_to(edit self, mode: Mode) -> Order {
  claim if succeeds { @present == mode and @past == old @past } else { identical(self, old self) }
  claim if succeeds {
    result.start == old @present and result.available == available_power(@year())
  }

  claim if succeeds {
    result.end().is_within(mode) and mode.is_within(result.end())
  }

  claim @bits_sent() == old @bits_sent()

  // A viable mode is only refused if there's no order of switching that reaches it.
  claim succeeds == (is_viable(mode, @year()) and (old self).order_to(mode) succeeds)
  claim if succeeds { result == (old self).order_to(mode) }

  order = @order_to(mode)
  @present = mode
  order
}

pub fn Mission.last_good_year(self) -> Year {
  claim @year() <= result < final_year
  claim every year in @year()..=result { is_viable(@present, year) }
  claim not is_viable(@present, result + 1)

  first_failure(@present, @year()) - 1
}

// Flies on in the present mode. It stops short if the mode would give out.
pub fn Mission.fly_to(edit self, year: Year) {
  // The years already flown are kept, and each new one is flown in the present mode, which stays.
  claim @present == old @present
  claim @past.size >= old @past.size and @past[..old @past.size] == old @past
  claim every mode in @past[old @past.size..] { mode == @present }

  // It stops at the year that's asked for or the mode's last good one, and never goes back.
  claim @year() == max(old @year(), min(year, old @last_good_year()))

  // Each year that it flies out of adds that year's data.
  claim @bits_sent() == old @bits_sent() + bits_between(@present, old @year(), @year())

  while @year() < year and is_viable(@present, @year() + 1) {
    proof one_more_year(@past, @present)
    proof one_year_longer(@present, old @year(), @year())
    @past.push(@present)
  }
}

// A run of years that's been flown in one mode. Both its first year and its last are in it, and no
// two stints share a year.
pub data Stint { key first: Year, last: Year, mode: Mode }

spec fn Mission.has_flown(self, stint: Stint) -> Bool {
  stint.first <= stint.last and every year in stint.first..=stint.last {
    stint.mode == (@past.get(year - first_year) else @present)
  }
}

// The last stint reaches the present year, in the mode that the probe is in now.
pub fn Mission.stints(self) -> List<Stint> {
  // The stints run from the first year to the present with no gap, each in the mode that was flown.
  claim result.size > 0
    and result[0].first == first_year
    and result[result.size - 1].last == @year()
  claim every i in 1..result.size {
    result[i].first == result[i - 1].last + 1 and result[i].mode != result[i - 1].mode
  }

  claim every stint in result { @has_flown(stint) }

  var stints = List<Stint>()
  for age, mode in @past + [@present] {
    invariant stints.is_empty() or stints[stints.size - 1].last == first_year + age - 1

    year = first_year + age
    if stints.last()?.mode == mode {
      stints[stints.size - 1].last = year
    } else {
      stints.push(Stint { first: year, last: year, mode })
    }
  }

  stints
}

spec fn bits_flown(past: [Mode]) -> Int {
  require first_year + past.size <= final_year

  range_list(0, past.size).sum(age => bits_in_year(past[age], first_year + age))
}

proof fn one_more_year(past: [Mode], mode: Mode) {
  require first_year + past.size < final_year
  claim bits_flown(past + [mode]) == bits_flown(past) + bits_in_year(mode, first_year + past.size)
}

// A year's data only counts once the probe has flown out of it.
pub fn Mission.bits_sent(self) -> Int {
  claim never panics
  claim result == bits_flown(@past)

  var bits = 0
  for age, mode in @past { bits += bits_in_year(mode, first_year + age) }
  bits
}

pub fn Mission.bits_sent_in(self, stint: Stint) -> Int {
  bits_between(stint.mode, stint.first, min(stint.last + 1, @year()))
}
