fn commands(order: Order) -> List<Text> {
  order.steps.map(
    step => "{if step.is_start() { "+" } else { "-" }}{step.device.name} {step.demand()}"
  )
}

test "what goes is switched off first, and then the largest surge starts" {
  from = Mode.of([:high_rate, :dust_counter])
  to = Mode.of([:low_rate, :camera, :keel_heater, :dust_counter])
  expect commands(find_order(from, to, 100_000))
    == ["-high_rate 50030", "+camera 66870", "+low_rate 73820", "+keel_heater 75120"]
}

test "there's nothing to do between a mode and itself" {
  mode = Mode.of([:camera])
  expect find_order(mode, mode, mode.load()).steps.is_empty()
}

test "a heater is paused only if a surge is a milliwatt too large" {
  from = Mode.of([:tank_heater])
  to = from.with_on(:camera)
  expect commands(find_order(from, to, 69_090)) == ["+camera 69090"]
  expect commands(find_order(from, to, 69_089))
    == ["-tank_heater 45850", "+camera 62690", "+tank_heater 63490"]
}

test "a mode that would run may be impossible to start" {
  to = Mode.of([:camera])
  expect find_order(Mode.of([]), to, 62_689) fails Obstacle.surge(:camera)
  expect find_order(Mode.of([]), to, 57_089) fails Obstacle.overload
  expect find_order(to, Mode.of([]), 57_089) fails Obstacle.overload
}

// Tries every way to move one switch at a time. Devices that neither mode uses could only add load.
fn is_reachable(from: Mode, to: Mode, available: Int) -> Bool {
  devices = Device.all.filter(device => from.is_on(device) or to.is_on(device))
  var seen = Set.of([from.running()]), waiting: List<Mode> = [from]
  while waiting.pop() is some(mode) {
    if mode == to { return true }
    for device in devices {
      next = if mode.is_on(device) { mode.with_off(device) } else { mode.with_on(device) }
      surge = if next.is_on(device) { Int(device.surge) } else { 0 }
      if next.load() + surge > available or seen.has(next.running()) { continue }
      seen.add(next.running())
      waiting.push(next)
    }
  }

  false
}

// The spare power is less than the largest surge, which is where an order is hard to find.
type Spare = Int where 0 <= it <= 9_400

test "an order is found whenever any exists" (
  kept: List<Device>,
  added: List<Device>,
  spare: Spare,
) {
  from = Mode.of(kept)
  to = Mode.of(kept + added)
  available = max(from.load(), to.load()) + spare
  order = find_order(from, to, available) catch _ {
    expect not is_reachable(from, to, available)
    return
  }

  expect order.end() == to
}

test "a back-out puts back the last device first, and leaves out one that was only paused" {
  from = Mode.of([:tank_heater, :magnetometer])
  order = find_order(from, Mode.of([:tank_heater, :camera]), 69_089)
  expect commands(order)
    == ["-magnetometer 52250", "-tank_heater 45850", "+camera 62690", "+tank_heater 63490"]
  expect commands(order.back_out().order) == ["-camera 52250", "+magnetometer 55920"]
}

test "a back-out stops retracing only if a surge is a milliwatt too large" {
  (from, to) = (Mode.of([:camera, :dust_counter]), Mode.of([]))
  roomy = find_order(from, to, 66_870).back_out()
  expect roomy.is_retraced and commands(roomy.order) == ["+dust_counter 51230", "+camera 66870"]
  tight = find_order(from, to, 66_869).back_out()
  expect not tight.is_retraced and commands(tight.order) == ["+camera 62690", "+dust_counter 62470"]
}

test "there's no back-out to a mode that can't be started" {
  expect find_order(Mode.of([:camera]), Mode.of([]), 62_689).back_out() fails Obstacle.surge(
    :camera
  )
}

// A plain model of retracing, which keeps its own count of the load. It puts back each device that
// differs, the last one switched first, and returns none if a step won't fit.
fn plain_retracing(order: Order) -> List<Text>? {
  var load = order.end().load(), lines = List<Text>()
  differing = Device.all.filter(device => order.start.is_on(device) != order.end().is_on(device))
  switched = order.steps.map(step => step.device)
  for device in reverse differing.sorted_by(it => switched.find(it) else panic("it never moved")) {
    if order.start.is_on(device) {
      load += device.draw
      if load + device.surge > order.available { return none }
      lines.push("+{device.name} {load + device.surge}")
    } else {
      load -= device.draw
      lines.push("-{device.name} {load}")
    }
  }

  lines
}

test "a back-out retraces its order whenever that fits, and otherwise still finds any way back" (
  before: List<Device>,
  after: List<Device>,
  spare: Spare,
) {
  (from, to) = (Mode.of(before), Mode.of(after))
  available = max(from.load(), to.load()) + spare
  order = find_order(from, to, available) catch _ { return }
  back = order.back_out() catch _ {
    expect not is_reachable(to, from, available)
    return
  }

  expect plain_retracing(order) == if back.is_retraced { some(commands(back.order)) } else { none }
  expect back.order.start == to and back.order.end() == from
  expect back.order.steps.all(step => step.demand() <= available)
}
