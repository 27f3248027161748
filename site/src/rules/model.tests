// A slow, plain model of the probe, to compare the forecasts with. The claims take the probe's
// figures as they're given, so this keeps its own copy of each, and a slip in one shows up here.
import ./craft { Bay, Device }
import ./forecast { Fault, faults, first_failure, spare_warmth }
import ./generator { Year }
import ./mode { Mode }
import ./thermal { temperature }

// Bays are numbered from 0 to 8 as they're read. Power is in watts, and temperature in °C.
const leaks = [0.43, 0.26, 0.19, 0.19, 0.04, 0.14, 0.16, 0.125, 0.155]
const waste_shares = [0.0, 2.0, 5.0, 12.0, 6.0, 5.0, 12.0, 7.0, 7.0]

const walls = [
  (0, 1, 0.56), (1, 2, 0.32), (3, 4, 0.36), (4, 5, 0.36), (6, 7, 0.24), (7, 8, 0.24), (0, 3, 0.32),
  (3, 6, 0.24), (1, 4, 0.44), (4, 7, 0.32), (2, 5, 0.28), (5, 8, 0.24),
]

// Returns the device's bay, its draw in milliwatts and its cold limit.
table figures(device: Device) -> (Int, Int, F64?) {
  :receiver         => (0, 18_600, -20.0)
  :computer         => (0, 27_250, -20.0)
  :low_rate         => (1, 9_450, -10.0)
  :mid_rate         => (1, 18_900, -10.0)
  :high_rate        => (1, 33_800, -10.0)
  :camera           => (2, 11_240, 8.0)
  :spectrometer     => (2, 8_630, 4.0)
  :plasma_probe     => (5, 7_310, -15.0)
  :magnetometer     => (5, 3_070, -25.0)
  :ray_telescope    => (3, 5_420, -15.0)
  :dust_counter     => (7, 4_180, -15.0)
  :optics_heater    => (2, 5_500, none)
  :tank_heater      => (4, 6_400, none)
  :port_heater      => (6, 3_600, none)
  :keel_heater      => (7, 4_400, none)
  :starboard_heater => (8, 6_800, none)
}

// Solves the nine balances by elimination. A row's last number is the heat that its bay gains.
fn model_temperatures(running: [Device], year: Int) -> List<F64> {
  var rows = [[0.0; 10]; 9]
  for bay in 0..9 {
    rows[bay][bay] = leaks[bay]
    rows[bay][9] = waste_shares[bay] * (1.0 - 0.006 * F64(year - 2071))
  }

  for device in running {
    (bay, draw, _) = figures(device)
    rows[bay][9] += F64(draw) / 1000.0
  }

  for (first, second, conductance) in walls {
    for (here, there) in [(first, second), (second, first)] {
      rows[here][here] += conductance
      rows[here][there] -= conductance
    }
  }

  for pivot in 0..9 {
    for row in 0..9 {
      if row == pivot { continue }
      ratio = rows[row][pivot] / rows[pivot][pivot]
      for column in pivot..10 { rows[row][column] -= ratio * rows[pivot][column] }
    }
  }

  List.filled_by(9, bay => rows[bay][9] / rows[bay][bay] - 80.0)
}

fn model_faults(running: [Device], year: Int) -> List<Fault> {
  var found = List<Fault>()
  age = year - 2071
  if running.sum(device => figures(device).1) > 132_400 - 2_050 * age + 9 * age * age {
    found.push(:power)
  }

  settled = model_temperatures(running, year)
  if [4, 3, 6].any(bay => settled[bay] < 5.0) { found.push(:cold_line(:port_line)) }
  if [4, 7].any(bay => settled[bay] < 5.0) { found.push(:cold_line(:keel_line)) }
  if [4, 5, 8].any(bay => settled[bay] < 5.0) { found.push(:cold_line(:starboard_line)) }
  for device in running {
    (bay, _, some(limit)) = figures(device) else continue
    if settled[bay] < limit { found.push(:cold_device(device)) }
  }

  found
}

fn all_choices() -> List<List<Device>> {
  var choices: List<List<Device>> = [[], [:low_rate], [:mid_rate], [:high_rate]]
  for device in Device.all[5..] { choices += choices.map(choice => choice + [device]) }
  choices.map(choice => [Device.receiver, :computer] + choice)
}

test "every mode fails in the year that the model says, and for its reasons" {
  set_time_limit(120s)
  choices = all_choices()
  expect choices.size == 8_192
  for running in choices {
    var year = 2071
    while model_faults(running, year).is_empty() { year += 1 }

    mode = Mode.of(running)
    expect (running, first_failure(mode, 2071), faults(mode, year))
      == (running, year, model_faults(running, year))
  }
}

// No bay ever comes within 10⁻¹⁰ degrees of a whole millidegree, so floats round down the same way.
test "the temperatures and faults are the model's in any year" (devices: List<Device>, year: Year) {
  mode = Mode.of(devices)
  expect Bay.all.map(bay => F64(temperature(mode, year, bay)))
    == model_temperatures(mode.running(), year).map(degrees => (degrees * 1000.0).floor())
  expect faults(mode, year) == model_faults(mode.running(), year)
}

// Returns the least that a fuel line or a running device has to spare, in millidegrees.
fn model_spare_warmth(running: [Device], year: Int) -> F64 {
  settled = model_temperatures(running, year)
  lines = [3, 4, 5, 6, 7, 8].map(bay => settled[bay] - 5.0)
  devices = running.filter_map(device => settled[figures(device).0] - try figures(device).2)
  ((lines + devices).min() else panic("there are lines")) * 1000.0
}

test "the warmth to spare is the model's in any year" (devices: List<Device>, year: Year) {
  mode = Mode.of(devices)
  expect F64(spare_warmth(mode, year)) == model_spare_warmth(mode.running(), year).floor()
}
