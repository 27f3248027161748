// The years here come from a separate model, which solved the heat balance exactly.

const instruments: List<Device> = [
  :camera, :spectrometer, :plasma_probe, :magnetometer, :ray_telescope, :dust_counter,
]

fn ending(mode: Mode) -> (Year, List<Fault>) {
  year = first_failure(mode, 2071)
  (year, faults(mode, year))
}

test "a warm mode ends when the power does" {
  mode = Mode.of(instruments + [:high_rate, :port_heater, :keel_heater])
  expect ending(mode) == (2074, [:power])
  expect years_it_lasts(mode, 2071) == 3
  expect years_it_lasts(mode, 2073) == 1
  expect years_it_lasts(mode, 2080) == 0
}

test "switching off the camera saves power, but chills a fuel line two bays away" {
  mode = Mode.of(instruments + [:high_rate, :port_heater, :keel_heater]).with_off(:camera)
  expect ending(mode) == (2079, [:cold_line(:starboard_line)])
}

test "two things can give out in the same year" {
  mode = Mode.of([
    :mid_rate, :camera, :plasma_probe, :ray_telescope, :dust_counter, :port_heater,
    :starboard_heater,
  ])
  expect ending(mode) == (2087, [:power, :cold_device(:camera)])
}

test "a bare probe has power to spare, and isn't viable" {
  expect ending(Mode.of([])) == (2071, FuelLine.all.map(line => Fault.cold_line(line)))
}

test "an instrument that's off doesn't mind the cold" {
  expect is_device_too_cold(Mode.of([:camera]), 2071, :camera)
  expect not is_device_too_cold(Mode.of([:camera]), 2071, :spectrometer)
}

// When each source's warmth was rounded to the nearest millidegree, these six were a year out.
test "a mode that's within a millidegree of a limit is on the right side of it" {
  // In 2073, the starboard line is at 4.9996°.
  expect ending(Mode.of([
    :high_rate, :spectrometer, :plasma_probe, :magnetometer, :optics_heater, :tank_heater,
    :keel_heater,
  ])) == (2073, [:cold_line(:starboard_line)])

  // In 2077, it's at 5.0008°.
  expect ending(Mode.of([
    :camera, :magnetometer, :ray_telescope, :dust_counter, :optics_heater, :tank_heater,
    :keel_heater, :starboard_heater,
  ])) == (2078, [:cold_line(:starboard_line)])

  // In 2082, the port line is at 5.0002°.
  expect ending(Mode.of([
    :mid_rate, :camera, :plasma_probe, :optics_heater, :tank_heater, :keel_heater,
    :starboard_heater,
  ])) == (2083, [:cold_line(:port_line)])

  // In 2075, the camera is at 7.9993°.
  expect ending(Mode.of([
    :low_rate, :camera, :plasma_probe, :ray_telescope, :dust_counter, :tank_heater, :keel_heater,
    :starboard_heater,
  ])) == (2075, [:cold_device(:camera)])

  // In 2078, it's at 7.99996°.
  expect ending(Mode.of([
    :mid_rate, :camera, :magnetometer, :ray_telescope, :tank_heater, :port_heater,
    :starboard_heater,
  ])) == (2078, [:cold_device(:camera)])

  // In 2086, the spectrometer is at 3.9994°.
  expect ending(Mode.of([
    :mid_rate, :spectrometer, :plasma_probe, :ray_telescope, :dust_counter, :keel_heater,
    :starboard_heater,
  ])) == (2086, [:cold_device(:spectrometer)])
}
