import test_tabs { css, open_tab }

with test_tabs

test "the inherited mode runs out of power in 2074" {
  tab = open_tab("/")
  expect tab.texts(css(".verdict .eyebrow")) == ["The present mode · viable through 2073"]
  expect tab.texts(css(".verdict h2")) == ["Lasts 3 years"]
  expect tab.texts(css(".faults li")) == ["2074 The generator is 1,169 mW short."]
}

test "a draft is compared with the present mode" {
  tab = open_tab("/")
  tab.click("Camera")
  expect tab.texts(css(".verdict .eyebrow")) == ["Your draft · viable through 2078"]
  expect tab.texts(css(".headline > *")) == ["Lasts 8 years", "5 years more than the present mode"]
  expect tab.texts(css(".faults li"))
    == ["2079 The starboard line is at 4.8°, below its limit of 5.0°."]
  expect tab.texts(css(".bay-optics .change, .bay-starboard_side .change")) == ["▼20.2", "▼4.8"]
}

test "a mode that chills a line isn't called viable, though it has power to spare" {
  tab = open_tab("/")
  tab.click("Camera")
  tab.click("Plasma probe")
  expect tab.texts(css(".verdict .eyebrow, .headline > *")) == ["Your draft", "Not viable"]
  expect tab.texts(css(".faults li"))
    == ["2071 The starboard line is at 0.6°, below its limit of 5.0°."]
}

test "a draft that shortens the flight says so" {
  tab = open_tab("/")
  tab.click("Dust counter")
  tab.click("Optics heater")
  expect tab.texts(css(".headline > *")) == ["Lasts 2 years", "1 year less than the present mode"]
}

test "nothing on the page calls a mode viable with its line at 4.9996°" {
  tab = open_tab("/")
  tab.click("Fly to 2073")
  for label in ["Camera", "Ray telescope", "Dust counter", "Port heater", "Optics heater"] {
    tab.click(label)
  }

  tab.hover("Tank heater")
  expect tab.has_text(css(".caption"), "and not be viable.")
  tab.click("Tank heater")
  expect tab.texts(css(".verdict .eyebrow, .headline > *")) == ["Your draft", "Not viable"]
  expect tab.texts(css(".faults li"))
    == ["2073 The starboard line is at 4.9°, below its limit of 5.0°."]
  expect tab.texts(css(".gauge.frozen")) == ["Starboard line 4.9° (too cold)"]
  expect tab.count(css(".years .viable")) == 0 and tab.is_disabled("Send to probe")
  tab.click("Mode sheet")
  expect tab.texts(css(".finding b")) == ["Not viable."]
}

test "a radio that's too cold is named beside the lines" {
  tab = open_tab("/")
  for label in [
    "Low-rate radio", "Camera", "Spectrometer", "Plasma probe", "Magnetometer", "Ray telescope",
    "Dust counter", "Port heater", "Keel heater",
  ] {
    tab.click(label)
  }

  expect tab.texts(css(".faults li")).last()
    == "2071 The low-rate radio is at −16.1°, below its limit of −10.0°."
  expect tab.texts(css(".switch.frozen .name")) == ["Low-rate radio"]
}

test "a cold instrument is given the temperature of its own bay" {
  tab = open_tab("/")
  tab.click("High-rate radio")
  tab.click("Spectrometer")
  expect tab.texts(css(".faults li")).last()
    == "2071 The camera is at −0.3°, below its limit of 8.0°."
}
