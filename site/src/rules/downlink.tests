test "the slower of the instruments and the link sets what's sent" {
  rich = Mode.of([:camera, :spectrometer, :low_rate, :tank_heater])
  expect (gathered(rich), sent(rich, 2071), lost(rich, 2071)) == (830, 420, 410)

  sparse = Mode.of([:dust_counter, :high_rate])
  expect (gathered(sparse), sent(sparse, 2071), lost(sparse, 2071)) == (60, 60, 0)
}

test "nothing is sent with the transmitter off" {
  mode = Mode.of([:camera])
  expect (sent(mode, 2071), lost(mode, 2071)) == (0, 520)
}

test "at half as far again, the link carries four ninths as much" {
  expect distance(2106) == 210
  expect capacity(Mode.of([:mid_rate]), 2106) == 400
}

test "a span of years leaves out its end" {
  mode = Mode.of([:camera, :low_rate])
  expect bits_between(mode, 2071, 2073) == (420 + 408) * 31_557_600
  expect bits_between(mode, 2071, 2071) == 0
}
