test "the load is the sum of what's running" {
  expect Mode.of([]).load() == 18_600 + 27_250
  expect Mode.of([:camera, :low_rate, :keel_heater]).load() == 45_850 + 11_240 + 9_450 + 4_400
}

test "choosing a transmitter mode drops the one before" {
  mode = Mode.of([:high_rate, :camera]).with_on(:low_rate)
  expect mode.running() == [:receiver, :computer, :low_rate, :camera]
  expect mode.transmitter() == :low_rate
  expect mode.with_off(:low_rate).transmitter() is none
}

test "no run of flips reaches the receiver" (flips: List<Device>) {
  var mode = Mode.of([])
  for device in flips {
    mode = if mode.is_on(device) { mode.with_off(device) } else { mode.with_on(device) }
    expect mode.is_on(:receiver)
  }
}

test "every mode is listed once" {
  expect every_mode().size == 8_192 and Set.of(every_mode().map(it => it.running())).size == 8_192
}
