// What the team asks of a plan, besides that it holds.
import json { Json }
import ./craft { Device, Millidegrees }
import ./forecast {
  has_warmth_to_spare, is_viable, less_to_spare_with_age, spare_power, spare_warmth,
  viable_with_nothing_to_spare,
}
import ./generator { Year, available_power }
import ./mode { Mode }

pub const max_power_reserve = 50_000
pub const max_warmth_reserve = 20
pub const max_changes = 21

// These are in milliwatts, and in whole degrees.
pub type PowerReserve = Int where 0 <= it <= max_power_reserve
pub type WarmthReserve = Int where 0 <= it <= max_warmth_reserve

pub type ChangeCount = Int where 0 <= it <= max_changes

// The ticked instruments are kept as the mode that runs just those.
pub type Ticked = Mode
  where Device.all.all(device => device.role is :vital | :instrument or not it.is_on(device))

// The reserves mark the legs of any plan. The rest only binds a suggestion.
pub data Terms {
  power_reserve: PowerReserve = 0,
  warmth_reserve: WarmthReserve = 0,
  most_changes: ChangeCount = max_changes,
  ticked: Ticked = Mode.of([]),
}

pub Terms is Json

pub fn Terms.has_power(self, spare: Int) -> Bool { spare >= @power_reserve }

pub fn Terms.has_warmth(self, spare: Millidegrees) -> Bool { spare >= @warmth_reserve * 1000 }

// Says that a mode is viable in this year, keeps both reserves and runs what's ticked.
pub spec fn Terms.are_kept(self, mode: Mode, year: Year) -> Bool {
  opaque

  is_viable(mode, year)
    and mode.load() + @power_reserve <= available_power(year)
    and has_warmth_to_spare(mode, year, 1000 * @warmth_reserve)
    and @ticked.is_within(mode)
}

pub proof fn kept_in_earlier_years(terms: Terms, mode: Mode, earlier: Year, later: Year) {
  require earlier <= later
  claim if terms.are_kept(mode, later) { terms.are_kept(mode, earlier) }

  less_to_spare_with_age(mode, earlier, later)
  prove terms.allows(mode, earlier) or not terms.allows(mode, later)
}

pub fn Terms.allows(self, mode: Mode, year: Year) -> Bool {
  claim result == @are_kept(mode, year)

  prove has_warmth_to_spare(mode, year, 1000 * @warmth_reserve)
    == (spare_warmth(mode, year) >= 1000 * @warmth_reserve)
  proof viable_with_nothing_to_spare(mode, year)
  Device.all.all(device => mode.is_on(device) or not @ticked.is_on(device))
    and @has_power(spare_power(mode, year))
    and @has_warmth(spare_warmth(mode, year))
}

expect Terms { warmth_reserve: 2 }.has_warmth(2_000)
expect not Terms { warmth_reserve: 2 }.has_warmth(1_999)
