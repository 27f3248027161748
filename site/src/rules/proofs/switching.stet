// Why there's no order at all when `find_order` gives up.
part of switching

// Whichever of a mode's devices starts last, its surge comes on top of that whole mode's load.
proof fn last_start_needs_room(order: Order, count: Size, mode: Mode, least_surge: Int) {
  require count <= order.steps.size
  require mode.is_within(order.mode_after(count)) and not mode.is_within(order.start)
  require every device: Device {
    if mode.is_on(device) and device.role != :vital { device.surge >= least_surge }
  }

  claim mode.load() + least_surge <= order.available

  if count == 0 { return }
  if mode.is_within(order.mode_after(count - 1)) {
    last_start_needs_room(order, count - 1, mode, least_surge)
  } else {
    step = order.steps[count - 1]

    // This step completed the mode, so it started one of its devices.
    prove mode.is_on(step.device) and not order.mode_after(count - 1).is_on(step.device)
    no_more_devices_draw_no_more(mode, step.after)
  }
}

proof fn no_order_reaches(from: Mode, to: Mode, available: Int, stuck: Mode, least_surge: Int) {
  require stuck.is_within(to) and not stuck.is_within(from)
  require every device: Device {
    if stuck.is_on(device) and device.role != :vital { device.surge >= least_surge }
  }

  require stuck.load() + least_surge > available
  claim every other: Order { not other.leads(from, to, available) }

  prove every other: Order {
    if other.leads(from, to, available) { false }
  } by {
    last_start_needs_room(other, other.steps.size, stuck, least_surge)
  }
}

proof fn no_order_overloads(from: Mode, to: Mode, available: Int) {
  require from.load() > available or to.load() > available
  claim every other: Order { not other.leads(from, to, available) }

  prove every other: Order {
    if other.leads(from, to, available) { false }
  } by {
    no_more_devices_draw_no_more(to, other.end())
  }
}

proof fn largest_surges_first(mode: Mode, place: Size) {
  require place < start_order.size
  require every later in place + 1..start_order.size { not mode.is_on(start_order[later]) }
  claim every device: Device {
    if mode.is_on(device) and device.role != :vital { device.surge >= start_order[place].surge }
  }
}
