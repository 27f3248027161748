import test_tabs { css, open_tab }

with test_tabs

// The figures come from a separate model, which solved the heat balance exactly.
test "switching off the camera chills its neighbors" {
  tab = open_tab("/")
  expect tab.texts(css(".temperature"))
    == ["30.5°", "36.2°", "36.7°", "25.7°", "30.3°", "27.6°", "23.6°", "25.7°", "11.6°"]
  tab.click("Camera")
  expect tab.attribute("Camera", "aria-checked") == "false"
  expect tab.texts(css(".temperature"))
    == ["26.5°", "29.0°", "16.4°", "22.1°", "24.5°", "18.8°", "20.8°", "21.6°", "6.8°"]
}

test "the transmitter is in one mode at a time" {
  tab = open_tab("/")
  tab.click("Low-rate radio")
  expect tab.texts(css(".bay-radio [aria-checked=true] .name")) == ["Low-rate radio"]
  tab.click("Low-rate radio")
  expect tab.count(css(".bay-radio [aria-checked=true]")) == 0
}

test "the receiver stays on when it's pressed, and says why" {
  tab = open_tab("/")
  tab.click("Command receiver")
  expect tab.attribute("Command receiver", "aria-checked") == "true"
  expect tab.has_text(css(".toast"), "Command receiver stays on.")
}
