// A mode is the position of every switch on the probe.
import json { Json }
import ./craft { Device, devices_with_role }

// The transmitter runs in one of its modes, or in none.
pub fn are_rivals(a: Device, b: Device) -> Bool {
  a != b and a.role == :transmitter and b.role == :transmitter
}

// No other file can write the switches, so these claims hold for every mode anywhere on the page.
pub type Mode { switches: [Bool; 16] }
  // The command receiver is never switched off, and nor is the computer that obeys it.
  claim @switches[Int(Device.receiver)] and @switches[Int(Device.computer)]
  claim every a in Device.all {
    every b in Device.all {
      not (are_rivals(a, b) and @switches[Int(a)] and @switches[Int(b)])
    }
  }

pub Mode is Json

// Returns the mode in which just these devices run, besides the vital ones.
pub fn Mode.of(devices: [Device]) -> Mode {
  var switches = [false; 16]
  switches[Int(Device.receiver)] = true
  switches[Int(Device.computer)] = true

  var mode = Mode { switches }
  for device in devices { mode = mode.with_on(device) }
  mode
}

pub fn Mode.is_on(self, device: Device) -> Bool { @switches[Int(device)] }

pub fn Mode.running(self) -> List<Device> { Device.all.filter(device => @is_on(device)) }

// Choosing one mode of the transmitter drops the other.
pub fn Mode.with_on(self, device: Device) -> Mode {
  claim every other: Device {
    result.is_on(other) == (other == device or (@is_on(other) and not are_rivals(device, other)))
  }

  claim result.load() <= @load() + device.draw
  claim if not @is_on(device) and @is_within(result) { result.load() == @load() + device.draw }

  var switches = @switches
  if device.role == :transmitter {
    switches[Int(Device.low_rate)] = false
    switches[Int(Device.mid_rate)] = false
    switches[Int(Device.high_rate)] = false
  }

  switches[Int(device)] = true
  Mode { switches }
}

// A vital device stays on.
pub fn Mode.with_off(self, device: Device) -> Mode {
  claim every other: Device {
    result.is_on(other) == (@is_on(other) and (other != device or device.role == :vital))
  }

  claim result.load() <= @load()

  var switches = @switches
  if device.role != :vital { switches[Int(device)] = false }
  Mode { switches }
}

pub fn Mode.transmitter(self) -> Device? {
  Device.all.first_where(device => device.role == :transmitter and @is_on(device))
}

// Returns the milliwatts that the mode takes once everything has started.
pub fn Mode.load(self) -> Int {
  Device.all.sum(device => if @is_on(device) { Int(device.draw) } else { 0 })
}

pub fn every_mode() -> List<Mode> {
  claim every mode: Mode { result.has(mode) }

  var modes = [Mode.of([])] + devices_with_role(:transmitter).map(radio => Mode.of([radio]))
  for place, device in Device.all {
    invariant every mode: Mode {
      modes.has(mode) or any later in Device.all[place..] {
        later.role is :instrument | :heater and mode.is_on(later)
      }
    }

    prove every mode: Mode {
      if device.role is :instrument | :heater and mode.is_on(device) {
        mode.with_off(device).with_on(device) == mode
      }
    }

    if device.role is :instrument | :heater { modes += modes.map(mode => mode.with_on(device)) }
  }

  modes
}

pub proof fn receiver_is_always_on(mode: Mode) { claim mode.is_on(:receiver) }

// Says that the other mode runs everything that this one does.
pub spec fn Mode.is_within(self, other: Mode) -> Bool {
  every device: Device { not @is_on(device) or other.is_on(device) }
}

pub proof fn no_more_devices_draw_no_more(fewer: Mode, more: Mode) {
  require fewer.is_within(more)
  claim fewer.load() <= more.load()
}
