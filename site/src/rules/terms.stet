// What the team asks of a plan, besides that it holds.
import json { Json }
import ./craft { Millidegrees }

pub const max_power_reserve = 50_000
pub const max_warmth_reserve = 20

// These are in milliwatts, and in whole degrees.
pub type PowerReserve = Int where 0 <= it <= max_power_reserve
pub type WarmthReserve = Int where 0 <= it <= max_warmth_reserve

pub data Terms { power_reserve: PowerReserve = 0, warmth_reserve: WarmthReserve = 0 }
pub Terms is Json

pub fn Terms.has_power(self, spare: Int) -> Bool { spare >= @power_reserve }

pub fn Terms.has_warmth(self, spare: Millidegrees) -> Bool { spare >= @warmth_reserve * 1000 }

expect Terms { warmth_reserve: 2 }.has_warmth(2_000)
expect not Terms { warmth_reserve: 2 }.has_warmth(1_999)
