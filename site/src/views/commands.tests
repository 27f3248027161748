import test_tabs { css, open_tab, wait }

with test_tabs

test "the probe flies as far as its mode is viable, and further once it's switched" {
  tab = open_tab("/")
  expect tab.texts(css(".standing dd")) == ["2071", "140 AU", "0.0 Gbit"]
  tab.click("Fly a year")
  tab.click("Fly to 2073")
  expect tab.texts(css(".standing dd")) == ["2073", "144 AU", "83.3 Gbit"]
  expect tab.texts(css(".verdict h2")) == ["Lasts 1 year"]
  expect tab.is_disabled("Fly a year") and tab.is_disabled("Fly on")
  expect tab.has_text(css(".commands"), "last good year")

  tab.click("Camera")
  tab.click("Send to probe")
  wait(1s)
  tab.click("Fly to 2078")

  // That's two years at 1,320 bits a second, and five at 800.
  expect tab.texts(css(".standing dd")) == ["2078", "154 AU", "209.5 Gbit"]
}

test "data that has reached home stays there when a leaner mode is sent" {
  tab = open_tab("/")
  tab.click("Fly to 2073")
  before = tab.texts(css(".total"))
  tab.click("Trade-offs")
  tab.click("14 years at 850 bit/s")
  tab.click("Send to probe")
  expect tab.texts(css(".total")) == before and before == ["83.3 Gbit"]
}

test "a mode that freezes a line can't be sent" {
  tab = open_tab("/")
  tab.click("Camera")
  expect not tab.is_disabled("Send to probe")
  tab.click("Plasma probe")
  expect tab.is_disabled("Send to probe")
  expect tab.is_visible("A mode that isn't viable can't be sent.")
}

test "a draft has to be sent or discarded before flying" {
  tab = open_tab("/")
  expect tab.is_disabled("Send to probe") and tab.is_disabled("Discard")
  tab.click("Camera")
  expect tab.is_disabled("Fly a year")
  tab.click("Discard")
  expect tab.attribute("Camera", "aria-checked") == "true"
  expect not tab.is_disabled("Fly a year")
}

test "the line under Send to probe follows a draft until its order has played" {
  tab = open_tab("/")
  line = css(".commands p")
  at_rest: List<Text> = ["Fly on in this mode, or press the switches to draft another."]
  expect tab.texts(line) == at_rest
  tab.click("Mid-rate radio")
  expect tab.texts(line) == ["It takes 2 commands. Send or discard the draft to fly on."]
  tab.click("Send to probe")
  expect tab.texts(line) == ["The probe is switching…"]
  wait(2s)
  expect tab.texts(line) == at_rest
}
