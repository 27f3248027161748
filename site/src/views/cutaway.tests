import test_tabs { css, open_tab }

with test_tabs

// The figures come from a separate model, which solved the heat balance exactly.
test "switching off the camera chills its neighbors" {
  tab = open_tab("/")
  expect tab.texts(css(".temperature"))
    == ["30.5°", "36.2°", "36.7°", "25.7°", "30.3°", "27.6°", "23.6°", "25.7°", "11.6°"]
  tab.click("Camera")
  expect tab.attribute("Camera", "aria-checked") == "false"
  expect tab.texts(css(".temperature"))
    == ["26.5°", "29.0°", "16.4°", "22.1°", "24.5°", "18.8°", "20.8°", "21.6°", "6.8°"]
}

test "the transmitter is in one mode at a time" {
  tab = open_tab("/")
  tab.click("Low-rate radio")
  expect tab.texts(css(".bay-radio [aria-checked=true] .name")) == ["Low-rate radio"]
  tab.click("Low-rate radio")
  expect tab.count(css(".bay-radio [aria-checked=true]")) == 0
}

test "the receiver stays on when it's pressed, and says why" {
  tab = open_tab("/")
  tab.click("Command receiver")
  expect tab.attribute("Command receiver", "aria-checked") == "true"
  expect tab.has_text(css(".toast"), "Command receiver stays on.")
}

test "a fuel line frosts over when the instruments beside it go off" {
  tab = open_tab("/")
  expect tab.texts(css(".gauge")) == ["Port line 23.6°", "Keel line 25.7°", "Starboard line 11.6°"]
  expect tab.count(css(".frozen")) == 0
  tab.click("Camera")
  tab.click("Plasma probe")
  expect tab.texts(css(".gauge.frozen")) == ["Starboard line 0.6° (too cold)"]
  expect tab.count(css(".pipes .frozen")) == 1 and tab.count(css(".jets .frozen")) == 1
}

test "heat is drawn running from the warmer bay to the colder" {
  tab = open_tab("/")
  expect (tab.attribute(css(".arrow-optics-fields"), "style") else "").contains("rotate: 90deg")
  tab.click("Camera")
  expect (tab.attribute(css(".arrow-optics-fields"), "style") else "").contains("rotate: 270deg")
}

test "the dish and the booms follow the switches" {
  tab = open_tab("/")
  expect (tab.count(css(".wave")), tab.count(css(".booms .lit"))) == (3, 4)
  tab.click("Low-rate radio")
  tab.click("Magnetometer")
  expect (tab.count(css(".wave")), tab.count(css(".booms .lit"))) == (1, 3)
  expect tab.texts(css(".generator .output")) == ["132.4 W"]
}

test "a bay's color follows its temperature" {
  tab = open_tab("/")

  // At 11.663°, the starboard bay is five ninths of the way from the shade for 5° to that for 17°.
  expect (tab.attribute(css(".bay-starboard_side"), "style") else "").contains("rgb(58, 62, 112)")
}

test "the cutaway marks a cold instrument and an overloaded generator" {
  tab = open_tab("/")
  tab.type("Look ahead", "2073")
  expect tab.count(css(".overload, .switch.frozen")) == 0
  tab.type("Look ahead", "2074")
  expect tab.is_visible("Overloaded")
  tab.click("High-rate radio")
  tab.click("Spectrometer")
  expect tab.texts(css(".switch.frozen .name")) == ["Camera"]
}
