import ./craft { walls }

const busy: List<Device> = [
  :high_rate, :camera, :spectrometer, :plasma_probe, :magnetometer, :ray_telescope, :dust_counter,
  :port_heater, :keel_heater,
]

// These were worked out apart from this code, by inverting the matrix of conductances in fractions.
test "the bays settle where an exact solution puts them, rounded down" {
  expect Bay.all.map(bay => temperature(Mode.of(busy), 2071, bay))
    == [30_512, 36_203, 36_702, 25_771, 30_386, 27_641, 23_682, 25_715, 11_662]
  expect Bay.all.map(bay => temperature(Mode.of([]), 2131, bay))
    == [-13_861, -36_125, -44_934, -29_307, -35_037, -42_634, -33_173, -37_822, -42_881]
}

// Rounding to millidegrees leaves a few milliwatts over. The smallest device draws 3,070.
test "each bay loses as much heat as it gains" (devices: List<Device>, year: Year) {
  mode = Mode.of(devices)
  for bay in Bay.all {
    var gained = Int(bay.waste_share) * waste_heat(year)
    gained += mode.running().filter(device => device.bay == bay).sum(device => Int(device.draw))
    for wall in walls {
      if wall.first == bay { gained -= heat_flow(mode, year, wall) }
      if wall.second == bay { gained += heat_flow(mode, year, wall) }
    }

    leaked = bay.leak * (temperature(mode, year, bay) - unheated) / 1000
    expect (gained - leaked).abs() <= 25
  }
}

test "a device warms every bay, and its own the most" {
  for device in Device.all {
    rises = device_rises[Int(device)]
    for bay in Bay.all { expect 0 < rises[Int(bay)] <= rises[Int(device.bay)] }
  }
}

test "a line is as cold as the coldest bay on its way" {
  // With only the port heater on, the tank is the coldest part of the port line.
  mode = Mode.of([:port_heater])
  expect temperature(mode, 2071, :tank) < temperature(mode, 2071, :port_side)
  expect line_temperature(mode, 2071, :port_line) == temperature(mode, 2071, :tank)

  heated = Mode.of([:tank_heater, :starboard_heater])
  expect line_temperature(heated, 2071, :starboard_line) == temperature(heated, 2071, :fields)
  expect line_temperature(heated, 2071, :keel_line) == temperature(heated, 2071, :keel)
}
