// Decides whether a mode is viable, and finds the first year in which something gives out.
import ./balance { exact_rise, parts_in_degree }
import ./craft { Bay, Device, FuelLine, cold_limit, fuel_limit }
import ./generator { Year, available_power, final_year }
import ./mode { Mode }
import ./thermal { bays_cool_with_age, line_temperature, temperature }

pub type Fault = power | cold_line(FuelLine) | cold_device(Device)

// Says when each thing gives out. It names the bays and the fuel's limit itself, and shares none of
// the functions below, so that a slip in one of them can't change the claims too.
spec fn gives_out(mode: Mode, year: Year, fault: Fault) -> Bool {
  match fault {
    :power => mode.load() > available_power(year)
    :cold_line(line) => temperature(mode, year, :tank) < 5_000
      or temperature(mode, year, line.through) < 5_000
      or temperature(mode, year, line.to) < 5_000
    :cold_device(device) => mode.is_on(device)
      and cold_limit(device) is some(limit)
      and temperature(mode, year, device.bay) < limit
  }
}

pub fn is_short_of_power(mode: Mode, year: Year) -> Bool {
  claim result == gives_out(mode, year, :power)

  mode.load() > available_power(year)
}

pub fn is_line_too_cold(mode: Mode, year: Year, line: FuelLine) -> Bool {
  claim result == gives_out(mode, year, :cold_line(line))

  line_temperature(mode, year, line) < fuel_limit
}

// A device that's off doesn't mind the cold.
pub fn is_device_too_cold(mode: Mode, year: Year, device: Device) -> Bool {
  claim result == gives_out(mode, year, :cold_device(device))

  limit = cold_limit(device) else return false
  mode.is_on(device) and temperature(mode, year, device.bay) < limit
}

pub fn is_viable(mode: Mode, year: Year) -> Bool {
  // No part of any fuel line is below its limit. This names the bays itself, and doesn't rely on
  // how a line's temperature is found.
  claim if result {
    every line: FuelLine {
      temperature(mode, year, :tank) >= 5_000
        and temperature(mode, year, line.through) >= 5_000
        and temperature(mode, year, line.to) >= 5_000
    }
  }

  claim if result { mode.load() <= available_power(year) }

  // A mode is turned down if something gives out, and for no other reason.
  claim result
    == not (gives_out(mode, year, :power)
      or (any line: FuelLine { gives_out(mode, year, :cold_line(line)) })
      or any device: Device { gives_out(mode, year, :cold_device(device)) })

  not is_short_of_power(mode, year)
    and not FuelLine.all.any(line => is_line_too_cold(mode, year, line))
    and not Device.all.any(device => is_device_too_cold(mode, year, device))
}

// Returns how many millidegrees a line could lose before it's too cold.
pub fn line_margin(mode: Mode, year: Year, line: FuelLine) -> Int {
  claim (result < 0) == is_line_too_cold(mode, year, line)

  line_temperature(mode, year, line) - fuel_limit
}

// Returns the running device that's nearest to its cold limit, and its margin in millidegrees.
pub fn tightest_device(mode: Mode, year: Year) -> (Device, Int) {
  claim mode.is_on(result.0)
  claim cold_limit(result.0) is some(limit)
    and result.1 == temperature(mode, year, result.0.bay) - limit
  claim every device: Device {
    if mode.is_on(device) and cold_limit(device) is some(limit) {
      result.1 <= temperature(mode, year, device.bay) - limit
    }
  }

  margins = mode.running().filter_map(device => {
    (device, temperature(mode, year, device.bay) - try cold_limit(device))
  })

  prove every device: Device {
    if mode.is_on(device) { mode.running().has(device) }
  }

  margins.min_by(((_, margin)) => margin) else panic("the receiver is always running")
}

// Says that every fuel line and running device is at least this many millidegrees above its limit.
pub spec fn has_warmth_to_spare(mode: Mode, year: Year, spare: Int) -> Bool {
  (every line: FuelLine {
    every bay in [Bay.tank, line.through, line.to] { temperature(mode, year, bay) >= 5_000 + spare }
  })
    and every device: Device {
      if mode.is_on(device) and cold_limit(device) is some(limit) {
        temperature(mode, year, device.bay) >= limit + spare
      }
    }
}

pub fn spare_power(mode: Mode, year: Year) -> Int { available_power(year) - mode.load() }

// Returns how many millidegrees the tightest of the fuel lines and running devices has to spare.
pub fn spare_warmth(mode: Mode, year: Year) -> Int {
  claim has_warmth_to_spare(mode, year, result) and not has_warmth_to_spare(mode, year, result + 1)

  var least = tightest_device(mode, year).1
  for line in FuelLine.all { least = min(least, line_margin(mode, year, line)) }
  least
}

// Lists all that's wrong with a mode in a year.
pub fn faults(mode: Mode, year: Year) -> List<Fault> {
  claim result.is_empty() == is_viable(mode, year)

  // It names each thing that gives out, once, and nothing else.
  claim every fault: Fault { result.has(fault) == gives_out(mode, year, fault) }
  claim every later in 0..result.size {
    every earlier in 0..later { result[earlier] != result[later] }
  }

  var found = List<Fault>()
  if is_short_of_power(mode, year) { found.push(:power) }
  for line in FuelLine.all {
    if is_line_too_cold(mode, year, line) { found.push(:cold_line(line)) }
  }

  for device in Device.all {
    if is_device_too_cold(mode, year, device) { found.push(:cold_device(device)) }
  }

  found
}

// Returns the first year, from `start` on, in which the mode isn't viable.
pub fn first_failure(mode: Mode, start: Year) -> Year {
  claim start <= result and not is_viable(mode, result)
  claim every year in start..result { is_viable(mode, year) }

  for year in start..final_year {
    if not is_viable(mode, year) { return year }
  }

  final_year
}

// The starting year counts, so a mode that gives out next year lasts for one.
pub fn years_it_lasts(mode: Mode, start: Year) -> Int {
  claim result >= 0 and (result > 0) == is_viable(mode, start)

  first_failure(mode, start) - start
}

// The brief's rule, with no rounding in it: the fuel of a viable mode is at 5 °C or more, which is
// 85 degrees above an unheated bay. Between them, the lines cross every bay of the two lower rows.
pub proof fn viable_fuel_is_warm(mode: Mode, year: Year, bay: Bay) {
  require is_viable(mode, year)
  require bay is :particles | :tank | :fields | :port_side | :keel | :starboard_side
  claim exact_rise(mode, year, bay) >= 85 * parts_in_degree
}

// This is why the first failure is the end of a mode, and there's no need to look past it.
pub proof fn never_recovers(mode: Mode, earlier: Year, later: Year) {
  require earlier <= later
  claim if is_viable(mode, later) { is_viable(mode, earlier) }

  prove every bay: Bay {
    temperature(mode, later, bay) <= temperature(mode, earlier, bay)
  } by {
    bays_cool_with_age(mode, earlier, later, bay)
  }
}

pub proof fn less_to_spare_with_age(mode: Mode, earlier: Year, later: Year) {
  require earlier <= later
  claim spare_power(mode, later) <= spare_power(mode, earlier)
  claim spare_warmth(mode, later) <= spare_warmth(mode, earlier)

  prove every bay: Bay {
    temperature(mode, later, bay) <= temperature(mode, earlier, bay)
  } by {
    bays_cool_with_age(mode, earlier, later, bay)
  }
}

pub proof fn viable_with_nothing_to_spare(mode: Mode, year: Year) {
  claim is_viable(mode, year) == (spare_power(mode, year) >= 0 and spare_warmth(mode, year) >= 0)
}
