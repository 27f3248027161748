// What the team asks of a plan, besides that it holds.
import json { Json }
import ./craft { Device, Millidegrees }
import ./forecast { spare_power, spare_warmth }
import ./generator { Year }
import ./mode { Mode }

pub const max_power_reserve = 50_000
pub const max_warmth_reserve = 20
pub const max_changes = 21

// These are in milliwatts, and in whole degrees.
pub type PowerReserve = Int where 0 <= it <= max_power_reserve
pub type WarmthReserve = Int where 0 <= it <= max_warmth_reserve

pub type ChangeCount = Int where 0 <= it <= max_changes

// The ticked instruments are kept as the mode that runs just those.
pub type Ticked = Mode where it.running().all(device => device.role is :vital | :instrument)

// The reserves mark the legs of any plan. The rest only binds a suggestion.
pub data Terms {
  power_reserve: PowerReserve = 0,
  warmth_reserve: WarmthReserve = 0,
  most_changes: ChangeCount = max_changes,
  ticked: Ticked = Mode.of([]),
}

pub Terms is Json

pub fn Terms.has_power(self, spare: Int) -> Bool { spare >= @power_reserve }

pub fn Terms.has_warmth(self, spare: Millidegrees) -> Bool { spare >= @warmth_reserve * 1000 }

// Says that a mode runs the instruments that are ticked, and keeps both reserves in this year.
pub fn Terms.allows(self, mode: Mode, year: Year) -> Bool {
  Device.all.all(device => mode.is_on(device) or not @ticked.is_on(device))
    and @has_power(spare_power(mode, year))
    and @has_warmth(spare_warmth(mode, year))
}

expect Terms { warmth_reserve: 2 }.has_warmth(2_000)
expect not Terms { warmth_reserve: 2 }.has_warmth(1_999)
