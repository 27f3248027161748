// The temperature of each bay, which is the exact solution of the heat balance, rounded down.
import ./balance { exact_rise, parts_in_degree, response }
import ./craft { Bay, Device, FuelLine, Millidegrees, Wall }
import ./generator { Year, waste_heat }
import ./mode { Mode }

// A bay with no heat at all would settle here.
pub const unheated: Millidegrees = -80_000

// Returns how many microdegrees each bay rises when it's given these milliwatts, rounded down.
fn settle(heat: fn(Bay) -> Int) -> [u32; 9] {
  var rises = [u32(0); 9]
  for bay in Bay.all {
    parts = Bay.all.sum(source => response(source, bay) * heat(source))
    rises[Int(bay)] = u32(parts * 1_000_000 / parts_in_degree)
  }

  rises
}

fn settle_each_device() -> [[u32; 9]; 16] {
  var rises = [[u32(0); 9]; 16]
  for device in Device.all {
    rises[Int(device)] = settle(bay => if bay == device.bay { Int(device.draw) } else { 0 })
  }

  rises
}

// The warmth from each source simply adds up. So the build settles each source once, and the page
// mostly has just small whole numbers to add.
const device_rises = settle_each_device()
const waste_rises = settle(bay => Int(bay.waste_share) * 1000)

// Each device's rise is short by less than a microdegree, and the generator's by less than two.
const most_shortfall = 16 + 2

// Returns a bay's rise in microdegrees, a little short.
fn quick_rise(mode: Mode, year: Year, bay: Bay) -> Int {
  claim result * parts_in_degree <= 1_000_000 * exact_rise(mode, year, bay) by { cases bay }
  claim 1_000_000 * exact_rise(mode, year, bay) < (result + most_shortfall) * parts_in_degree by {
    cases bay
  }

  from_generator = Int(waste_rises[Int(bay)]) * waste_heat(year) / 1000
  from_devices = Device.all.sum(device => {
    if mode.is_on(device) { Int(device_rises[Int(device)][Int(bay)]) } else { 0 }
  })

  from_generator + from_devices
}

// Every limit is a whole number of millidegrees, so a bay is below one here just when it is in the
// exact solution.
pub fn temperature(mode: Mode, year: Year, bay: Bay) -> Millidegrees {
  spec exact = 1000 * exact_rise(mode, year, bay) + unheated * parts_in_degree
  claim result * parts_in_degree <= exact < (result + 1) * parts_in_degree
  claim never panics

  rise = quick_rise(mode, year, bay)
  if rise % 1000 + most_shortfall <= 1000 { return unheated + rise / 1000 }

  // About one time in sixty, the shortfall could reach into the next millidegree.
  unheated + Int(exact_rise(mode, year, bay) * 1000 / parts_in_degree)
}

// A line freezes at its coldest point.
pub fn line_temperature(mode: Mode, year: Year, line: FuelLine) -> Millidegrees {
  spec route = [Bay.tank, line.through, line.to]
  claim every bay in route { result <= temperature(mode, year, bay) }
  claim any bay in route { result == temperature(mode, year, bay) }

  at_tank = temperature(mode, year, :tank)
  min(at_tank, min(temperature(mode, year, line.through), temperature(mode, year, line.to)))
}

// Returns the milliwatts that cross from a wall's first bay to its second. It's negative if they go
// the other way.
pub fn heat_flow(mode: Mode, year: Year, wall: Wall) -> Int {
  difference = temperature(mode, year, wall.first) - temperature(mode, year, wall.second)
  wall.conductance * difference / 1000
}

pub proof fn switching_off_never_warms(mode: Mode, device: Device, year: Year, bay: Bay) {
  claim temperature(mode.with_off(device), year, bay) <= temperature(mode, year, bay)
}

pub proof fn bays_cool_with_age(mode: Mode, earlier: Year, later: Year, bay: Bay) {
  require earlier <= later
  claim temperature(mode, later, bay) <= temperature(mode, earlier, bay)
}
