// The Petrel, an invented probe: its bays, what's installed in them, and how its fuel is piped.

// Power is counted in whole milliwatts, and temperature in thousandths of a degree Celsius.
pub type Millidegrees = Int

// The bays stand in three rows of three, and are listed as they're read. The leak is how many
// milliwatts a bay loses to space for each degree that it's warmed. The waste share is how many
// watts of the generator's waste heat reach it in the first year.
pub table Bay    | label: Str  | leak: Int | waste_share: u8 {
  command        | "Command"   | 430       | 0
  radio          | "Radio"     | 260       | 2
  optics         | "Optics"    | 190       | 5
  particles      | "Particles" | 190       | 12
  tank           | "Tank"      | 40        | 6
  fields         | "Fields"    | 140       | 5
  port_side      | "Port"      | 160       | 12
  keel           | "Keel"      | 125       | 7
  starboard_side | "Starboard" | 155       | 7
}

pub type Role = vital | transmitter | instrument | heater

// A device takes its draw while it runs, and its surge on top of that for the moment that it
// starts. The rate is in bits a second: what an instrument gathers, or what a transmitter mode can
// send in the first year. The transmitter's three modes are devices of which only one can run.
pub table Device   | label: Str         | role: Role   | bay: Bay        | draw: u16 | surge: u16 | rate: u16 {
  receiver         | "Command receiver" | :vital       | :command        | 18_600    | 0          | 0
  computer         | "Flight computer"  | :vital       | :command        | 27_250    | 0          | 0
  low_rate         | "Low-rate radio"   | :transmitter | :radio          | 9_450     | 3_100      | 420
  mid_rate         | "Mid-rate radio"   | :transmitter | :radio          | 18_900    | 6_200      | 900
  high_rate        | "High-rate radio"  | :transmitter | :radio          | 33_800    | 9_400      | 1_500
  camera           | "Camera"           | :instrument  | :optics         | 11_240    | 5_600      | 520
  spectrometer     | "Spectrometer"     | :instrument  | :optics         | 8_630     | 4_800      | 310
  plasma_probe     | "Plasma probe"     | :instrument  | :fields         | 7_310     | 2_700      | 210
  magnetometer     | "Magnetometer"     | :instrument  | :fields         | 3_070     | 600        | 90
  ray_telescope    | "Ray telescope"    | :instrument  | :particles      | 5_420     | 1_900      | 130
  dust_counter     | "Dust counter"     | :instrument  | :keel           | 4_180     | 1_200      | 60
  optics_heater    | "Optics heater"    | :heater      | :optics         | 5_500     | 0          | 0
  tank_heater      | "Tank heater"      | :heater      | :tank           | 6_400     | 0          | 0
  port_heater      | "Port heater"      | :heater      | :port_side      | 3_600     | 0          | 0
  keel_heater      | "Keel heater"      | :heater      | :keel           | 4_400     | 0          | 0
  starboard_heater | "Starboard heater" | :heater      | :starboard_side | 6_800     | 0          | 0
}

// Returns the coldest that a device's bay may be while it runs. A heater works in any cold.
pub table cold_limit(device: Device) -> Millidegrees? {
  :camera                              => 8_000
  :spectrometer                        => 4_000
  :low_rate or :mid_rate or :high_rate => -10_000
  :plasma_probe or :ray_telescope or :dust_counter => -15_000
  :receiver or :computer               => -20_000
  :magnetometer                        => -25_000
  :optics_heater or :tank_heater or :port_heater or :keel_heater or :starboard_heater => none
}

// Hydrazine freezes at about 2 °C, and the flight rules keep three degrees in hand.
pub const fuel_limit: Millidegrees = 5_000

// Each line runs from the tank, through one bay, to a thruster in another. The keel is next to the
// tank, so its line has only the one bay to cross.
pub table FuelLine | label: Str       | through: Bay | to: Bay {
  port_line        | "Port line"      | :particles   | :port_side
  keel_line        | "Keel line"      | :keel        | :keel
  starboard_line   | "Starboard line" | :fields      | :starboard_side
}

// The conductance is how many milliwatts cross a wall for each degree between its sides. The first
// bay is to the left of the second, or above it.
pub data Wall { first: Bay, second: Bay, conductance: Int }

pub fn Wall.across_from(self, bay: Bay) -> Bay? {
  if bay == @first { @second } else if bay == @second { @first } else { none }
}

pub const walls: List<Wall> = [
  Wall { first: :command, second: :radio, conductance: 560 },
  Wall { first: :radio, second: :optics, conductance: 320 },
  Wall { first: :particles, second: :tank, conductance: 360 },
  Wall { first: :tank, second: :fields, conductance: 360 },
  Wall { first: :port_side, second: :keel, conductance: 240 },
  Wall { first: :keel, second: :starboard_side, conductance: 240 },
  Wall { first: :command, second: :particles, conductance: 320 },
  Wall { first: :particles, second: :port_side, conductance: 240 },
  Wall { first: :radio, second: :tank, conductance: 440 },
  Wall { first: :tank, second: :keel, conductance: 320 },
  Wall { first: :optics, second: :fields, conductance: 280 },
  Wall { first: :fields, second: :starboard_side, conductance: 240 },
]

pub fn devices_with_role(role: Role) -> List<Device> {
  Device.all.filter(device => device.role == role)
}
