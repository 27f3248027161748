// The heat balance of the bays, and its exact solution. Every milliwatt that a device draws ends up
// as heat in its bay, and from there crosses the walls to its neighbors and leaks to space. A bay
// has settled when it loses just what it gains.
import ./craft { Bay, Device, walls }
import ./generator { Year, waste_heat }
import ./mode { Mode }

// Returns the milliwatts that a bay gets from the generator and from its own devices.
pub fn heat_gained(mode: Mode, year: Year, bay: Bay) -> u32 {
  claim never panics

  from_devices = Device.all.sum(device => {
    if mode.is_on(device) and device.bay == bay { Int(device.draw) } else { 0 }
  })

  u32(Int(bay.waste_share) * waste_heat(year) + from_devices)
}

// Returns the milliwatts that leave a bay, if each bay is this many degrees above an unheated one.
spec fn heat_lost(rises: [Int], bay: Bay) -> Int {
  require rises.size == 9

  through_walls = walls.sum(wall => {
    flow = wall.conductance * (rises[Int(wall.first)] - rises[Int(wall.second)])
    if bay == wall.first { flow } else if bay == wall.second { -flow } else { 0 }
  })

  bay.leak * rises[Int(bay)] + through_walls
}

// The nine balances are nine linear equations, with a row and a column for each bay.
type Matrix = [[Int; 9]; 9]

fn conductances() -> Matrix {
  var matrix = [[0; 9]; 9]
  for bay in Bay.all { matrix[Int(bay)][Int(bay)] = bay.leak }
  for wall in walls {
    (first, second) = (Int(wall.first), Int(wall.second))
    matrix[first][first] += wall.conductance
    matrix[second][second] += wall.conductance
    matrix[first][second] -= wall.conductance
    matrix[second][first] -= wall.conductance
  }

  matrix
}

// Returns the determinant of what's left in these rows and columns.
fn determinant(matrix: Matrix, rows: [Int], columns: [Int]) -> i128 {
  row = rows.first() else return 1
  var total: i128 = 0
  for place, column in columns {
    if matrix[row][column] == 0 { continue }
    rest = determinant(matrix, rows[1..], columns.filter(other => other != column))
    total += sign(place) * matrix[row][column] * rest
  }

  total
}

fn sign(place: Int) -> Int {
  if place % 2 == 0 { 1 } else { -1 }
}

const places = Bay.all.map(bay => Int(bay))

fn cofactors(matrix: Matrix) -> [[i128; 9]; 9] {
  var found = [[i128(0); 9]; 9]
  for row in places {
    for column in places {
      minor = determinant(matrix, places.filter(it => it != row), places.filter(it => it != column))
      found[row][column] = sign(row + column) * minor
    }
  }

  found
}

// By Cramer's rule, every exact temperature is a whole number of these parts of a degree. The build
// works out both constants, and the proofs below check them without relying on how.
pub const parts_in_degree = determinant(conductances(), places, places)
const responses = cofactors(conductances())

// Returns how many parts of a degree a bay rises for each milliwatt that the source gains.
pub fn response(source: Bay, bay: Bay) -> i128 { responses[Int(source)][Int(bay)] }

// Returns how many parts of a degree a bay settles above an unheated one, with no rounding.
pub fn exact_rise(mode: Mode, year: Year, bay: Bay) -> i128 {
  claim never panics

  Bay.all.sum(source => response(source, bay) * heat_gained(mode, year, source))
}

// At the exact rises, every bay loses just what it gains.
pub proof fn exact_rises_balance(mode: Mode, year: Year, bay: Bay) {
  spec rises = Bay.all.map(it => Int(exact_rise(mode, year, it)))
  claim heat_lost(rises, bay) == parts_in_degree * heat_gained(mode, year, bay)

  spec gains = Bay.all.map(it => Int(heat_gained(mode, year, it)))
  prove every it: Bay { gains[Int(it)] == heat_gained(mode, year, it) }
  prove every it: Bay { rises[Int(it)] == exact_rise(mode, year, it) }
  prove every it: Bay {
    rises[Int(it)] == Bay.all.sum(source => response(source, it) * gains[Int(source)])
  } by {
    cases it
  }

  any_gains_balance(gains, rises, bay)
}

proof fn any_gains_balance(gains: [Int], rises: [Int], bay: Bay) {
  require gains.size == 9 and rises.size == 9
  require every it: Bay {
    rises[Int(it)] == Bay.all.sum(source => response(source, it) * gains[Int(source)])
  }

  // Taken a bay at a time, it's just a sum of constants times the gains.
  claim heat_lost(rises, bay) == parts_in_degree * gains[Int(bay)] by { cases bay }
}

// No other temperatures would balance, in any unit.
pub proof fn only_one_balance(these: [Int], those: [Int], bay: Bay) {
  require these.size == 9 and those.size == 9
  require every other: Bay { heat_lost(these, other) == heat_lost(those, other) }
  claim these[Int(bay)] == those[Int(bay)]
}
