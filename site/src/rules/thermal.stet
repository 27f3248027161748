// Settles the temperature of each bay. Every milliwatt that a device draws ends up as heat in its
// bay, and from there crosses the walls to its neighbors and leaks to space. Both flows are in
// proportion to a difference in temperature, so the warmth from each source simply adds up.
import ./craft { Bay, Device, FuelLine, Millidegrees, Wall, walls }
import ./generator { Year, waste_heat }
import ./mode { Mode }

// A bay with no heat at all would settle here.
pub const unheated: Millidegrees = -80_000

const settling_rounds = 200

// Returns how many millidegrees each bay rises when it's given these milliwatts. Each round brings
// every bay in turn into balance with its neighbors, until nothing moves.
fn settle(heat: fn(Bay) -> Int) -> [u32; 9] {
  var rises = [0.0; 9]
  for _ in 0..settling_rounds {
    for bay in Bay.all {
      var inflow = F64(heat(bay)), conductance = F64(bay.leak)
      for wall in walls {
        neighbor = wall.across_from(bay) else continue
        inflow += F64(wall.conductance) * rises[Int(neighbor)]
        conductance += F64(wall.conductance)
      }

      rises[Int(bay)] = inflow / conductance
    }
  }

  var rounded = [u32(0); 9]
  for i, rise in rises {
    rounded[i] = u32((rise * 1000.0).round().to_int() else panic("the bays didn't settle"))
  }

  rounded
}

fn settle_each_device() -> [[u32; 9]; 16] {
  var rises = [[u32(0); 9]; 16]
  for device in Device.all {
    rises[Int(device)] = settle(bay => if bay == device.bay { Int(device.draw) } else { 0 })
  }

  rises
}

// The build settles each source once, so that the page only has to add whole numbers.
const device_rises = settle_each_device()
const waste_rises = settle(bay => Int(bay.waste_share) * 1000)

// Returns how much warmer a bay is for having this device on.
pub fn warmth_from(device: Device, bay: Bay) -> Millidegrees { device_rises[Int(device)][Int(bay)] }

pub fn temperature(mode: Mode, year: Year, bay: Bay) -> Millidegrees {
  from_generator = Int(waste_rises[Int(bay)]) * waste_heat(year) / 1000
  from_devices =
    Device.all.sum(device => if mode.is_on(device) { warmth_from(device, bay) } else { 0 })
  unheated + from_generator + from_devices
}

// A line freezes at its coldest point.
pub fn line_temperature(mode: Mode, year: Year, line: FuelLine) -> Millidegrees {
  at_tank = temperature(mode, year, :tank)
  min(at_tank, min(temperature(mode, year, line.through), temperature(mode, year, line.to)))
}

// Returns the milliwatts that cross from a wall's first bay to its second. It's negative if they go
// the other way.
pub fn heat_flow(mode: Mode, year: Year, wall: Wall) -> Int {
  difference = temperature(mode, year, wall.first) - temperature(mode, year, wall.second)
  wall.conductance * difference / 1000
}

pub proof fn switching_off_never_warms(mode: Mode, device: Device, year: Year, bay: Bay) {
  claim temperature(mode.with_off(device), year, bay) <= temperature(mode, year, bay)
}

pub proof fn bays_cool_with_age(mode: Mode, earlier: Year, later: Year, bay: Bay) {
  require earlier <= later
  claim temperature(mode, later, bay) <= temperature(mode, earlier, bay)
}
