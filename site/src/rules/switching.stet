// Finds an order of switching that takes the probe from one mode to another, one switch at a time,
// without ever asking for more power than there is, and the back-out that undoes it.
import ./craft { Device }
import ./mode { Mode, are_rivals, no_more_devices_draw_no_more }

part proofs/switching

// One command, and the mode that it leaves the probe in.
pub data Step { device: Device, after: Mode }

pub fn Step.is_start(self) -> Bool { @after.is_on(@device) }

// Returns the milliwatts that the probe takes as the step lands, counting any surge.
pub fn Step.demand(self) -> Int {
  claim if @after.is_on(@device) {
    result == @after.load() + @device.surge
  } else {
    result == @after.load()
  }

  @after.load() + if @is_start() { Int(@device.surge) } else { 0 }
}

spec fn differ_only_in(device: Device, a: Mode, b: Mode) -> Bool {
  every other: Device { (a.is_on(other) != b.is_on(other)) == (other == device) }
}

pub type Order {
  pub readonly start: Mode,
  pub readonly available: Int,
  pub readonly steps: List<Step>,
}
  // No step exceeds the available power, and nor does the mode that the order starts from.
  claim @start.load() <= @available
  claim every step in @steps { step.demand() <= @available }
  // Each step moves its own switch and no other, so there's no change that the power check missed.
  claim every i, step in @steps {
    differ_only_in(step.device, if i == 0 { @start } else { @steps[i - 1].after }, step.after)
  }

// Returns the mode once this many steps are done.
pub fn Order.mode_after(self, count: Size) -> Mode {
  if count == 0 { @start } else { @steps[count - 1].after }
}

pub fn Order.end(self) -> Mode { @mode_after(@steps.size) }

// Says why there's no order. With `surge`, the mode would run, but that device can't be started.
// With `not_viable`, there's power for every step, but the mode would leave something too cold.
pub type Obstacle = overload | surge(Device) | not_viable

// Each start leaves less room for the next one's surge, so the largest surges go first.
const start_order =
  Device.all.filter(device => device.role != :vital).sorted_by(device => -Int(device.surge))

pub fn find_order(from: Mode, to: Mode, available: Int) -> Order {
  claim if succeeds { result.start == from and result.available == available }
  claim if succeeds { result.end().is_within(to) and to.is_within(result.end()) }

  // It doesn't give up when any order at all would do.
  claim if fails {
    every other: Order { not other.leads(from, to, available) }
  }

  if from.load() > available or to.load() > available {
    proof no_order_overloads(from, to, available)
    fail Obstacle.overload
  }

  var order = Order { start: from, available, steps: [] }
  order.switch_off_all_but(to)
  for place, device in start_order {
    invariant order.start == from and order.available == available and order.end().is_within(to)
    invariant every done in 0..place {
      order.end().is_on(start_order[done]) == to.is_on(start_order[done])
    }

    // Nothing is paused except for a device that has to be started.
    invariant order.keeps(from, to) or any done in 0..place {
      to.is_on(start_order[done]) and not from.is_on(start_order[done])
    }

    if order.end().is_on(device) or not to.is_on(device) { continue }

    order.make_room_for(device, place)
    if not order.has_room_for(device) {
      spec stuck = order.end().with_on(device)
      prove stuck.is_within(to)
      prove every other: Device { not (are_rivals(device, other) and order.end().is_on(other)) }
      prove stuck.load() == order.end().load() + device.draw
      prove every done in 0..=place {
        stuck.is_on(start_order[done]) == to.is_on(start_order[done])
      }

      // One of these has to be started, by any order.
      prove not stuck.is_within(from)

      // Each has a surge at least as large as this one's, so the last to start wouldn't fit.
      proof largest_surges_first(stuck, place)
      proof no_order_reaches(from, to, available, stuck, device.surge)
      fail Obstacle.surge(device)
    }

    order.switch_on(device)
  }

  order
}

// The way back from an order. It retraces that order, unless there's too little power to.
pub data BackOut { order: Order, is_retraced: Bool }

pub fn Order.back_out(self) -> BackOut {
  // It undoes the order exactly. As it's an Order itself, no step of it exceeds the same power.
  claim if succeeds {
    result.order.start == @end()
      and result.order.end() == @start
      and result.order.available == @available
  }

  claim if @retraced_steps().all(step => step.demand() <= @available) {
    succeeds and result.is_retraced and result.order.steps == @retraced_steps()
  } else {
    fails or not result.is_retraced
  }

  // It only gives up if there's no way back at all.
  claim if fails {
    every other: Order { not other.leads(@end(), @start, @available) }
  }

  steps = @retraced_steps()
  if steps.all(step => step.demand() <= @available) {
    order = Order { start: @end(), available: @available, steps }
    return BackOut { order, is_retraced: true }
  }

  // Retracing starts the largest surge last, when there's least room for it.
  BackOut { order: find_order(@end(), @start, @available), is_retraced: false }
}

// Puts back each device that differs between the order's ends, the last one switched first. It
// takes no account of power.
fn Order.retraced_steps(self) -> List<Step> {
  claim result.map(step => step.device)
    == @steps
      .map(step => step.device)
      .filter(device => @start.is_on(device) != @end().is_on(device))
      .reversed()
  claim every i, step in result {
    differ_only_in(step.device, if i == 0 { @end() } else { result[i - 1].after }, step.after)
  }

  claim (result.last()?.after else @end()) == @start

  var steps = List<Step>(), mode = @end()
  for at, step in reverse @steps {
    // The devices that differ are as they were at this point of the order, and the rest stay put.
    invariant every device: Device {
      mode.is_on(device)
        == if @start.is_on(device) == @end().is_on(device) {
          @start.is_on(device)
        } else {
          @mode_after(at).is_on(device)
        }
    }

    invariant steps.map(it => it.device)
      == @steps[at..]
        .map(it => it.device)
        .filter(device => @start.is_on(device) != @end().is_on(device))
        .reversed()
    invariant mode == (steps.last()?.after else @end())
    invariant every i, done in steps {
      differ_only_in(done.device, if i == 0 { @end() } else { steps[i - 1].after }, done.after)
    }

    if @start.is_on(step.device) == @end().is_on(step.device) { continue }
    mode = if step.is_start() { mode.with_off(step.device) } else { mode.with_on(step.device) }
    steps.push(Step { device: step.device, after: mode })
  }

  steps
}

pub spec fn Order.leads(self, from: Mode, to: Mode, available: Int) -> Bool {
  @start == from and @available == available and to.is_within(@end())
}

// Says that every device that both modes run is still on.
spec fn Order.keeps(self, from: Mode, to: Mode) -> Bool {
  every device: Device {
    if from.is_on(device) and to.is_on(device) { @end().is_on(device) }
  }
}

fn Order.has_room_for(self, device: Device) -> Bool {
  @end().load() + device.draw + device.surge <= @available
}

fn Order.switch_off_all_but(edit self, kept: Mode) {
  claim @start == old @start and @available == old @available
  claim @end().is_within(kept)
  claim @keeps(old @end(), kept)

  for place, device in start_order {
    invariant every done in start_order[..place] { kept.is_on(done) or not @end().is_on(done) }

    if @end().is_on(device) and not kept.is_on(device) { @switch_off(device) }
  }
}

// Pauses devices until this one's surge fits, beginning with those that are easiest to start again.
// They all come after its place in the start order, and so are switched back on in their turn.
fn Order.make_room_for(edit self, device: Device, place: Size) {
  require place < start_order.size
  claim @start == old @start and @available == old @available
  claim @end().is_within(old @end())
  claim every done in 0..=place {
    @end().is_on(start_order[done]) == (old self).end().is_on(start_order[done])
  }

  claim if old @has_room_for(device) { @has_room_for(device) }
  claim @has_room_for(device)
    or every later in place + 1..start_order.size { not @end().is_on(start_order[later]) }

  for later in reverse place + 1..start_order.size {
    if @has_room_for(device) { return }
    if @end().is_on(start_order[later]) { @switch_off(start_order[later]) }
  }
}

fn Order.switch_off(edit self, device: Device) {
  proved require @end().is_on(device) and device.role != :vital
  claim @start == old @start and @available == old @available
  claim differ_only_in(device, old @end(), @end())

  @steps.push(Step { device, after: @end().with_off(device) })
}

fn Order.switch_on(edit self, device: Device) {
  proved require not @end().is_on(device) and @has_room_for(device)
  proved require every other: Device { not (are_rivals(device, other) and @end().is_on(other)) }
  claim @start == old @start and @available == old @available
  claim differ_only_in(device, old @end(), @end())

  @steps.push(Step { device, after: @end().with_on(device) })
}
