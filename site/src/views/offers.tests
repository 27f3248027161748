import test_tabs { css, open_tab }

with test_tabs

test "picking an offer drafts a mode that does what it said" {
  tab = open_tab("/")
  tab.click("Trade-offs")
  expect tab.texts(css(".offers b")) == [5, 6, 8, 9, 10, 16, 17, 18, 20, 22].map(n => "{n} years")
  tab.click("16 years at 900 bit/s")
  expect tab.texts(css(".verdict h2")) == ["Lasts 16 years"]
  expect tab.texts(css(".offers [aria-pressed=true] .rate")) == ["900 bit/s"]
  expect tab.texts(css(".switch[aria-checked=true] .name")) == [
    "Command receiver", "Flight computer", "Mid-rate radio", "Camera", "Ray telescope",
    "Plasma probe", "Port heater", "Dust counter", "Starboard heater",
  ]
}

test "the ring marks the draft, and goes when that isn't viable" {
  tab = open_tab("/")
  tab.click("Trade-offs")

  // Three of 22 years is 57 of 420 units across, and 1,320 of 1,400 bits is 141 of 150 units up.
  expect tab.attribute(css(".draft"), "cx") == "101" and tab.attribute(css(".draft"), "cy") == "19"
  tab.click(css(".best[cx='234']"))
  expect tab.texts(css(".verdict h2")) == ["Lasts 10 years"]
  expect tab.attribute(css(".draft"), "cx") == "234" and tab.attribute(css(".draft"), "cy") == "55"
  tab.click("Optics heater")
  tab.click("Plasma probe")
  tab.click("Tank heater")
  expect tab.count(css(".draft")) == 0
}

test "the offers shorten as the years go by" {
  tab = open_tab("/")
  tab.click("Fly to 2073")
  tab.click("Trade-offs")
  expect tab.is_visible("14 years at 850 bit/s")
}

test "the heater tip rescues a frozen line, and then has no more to say" {
  tab = open_tab("/")
  tab.click("Camera")
  tab.click("Plasma probe")
  tab.click("Switch the heaters so that it lasts 13 years")
  expect tab.texts(css(".verdict h2")) == ["Lasts 13 years"]
  expect tab.attribute("Camera", "aria-checked") == "false"
  expect tab.count(css(".tip")) == 0
}

test "the heater tip counts from the present year" {
  tab = open_tab("/")
  tab.click("Fly to 2073")
  expect tab.texts(css(".tip")) == ["Switch the heaters so that it lasts 3 years"]
}

// The separate model finds that 208 of the 256 payloads can be made viable.
test "there's a dot for each payload that can be made viable" {
  tab = open_tab("/")
  tab.click("Trade-offs")
  expect tab.count(css(".other")) == 208

  // Only one of them lasts 16 years at 900 bits a second.
  expect tab.count(css(".other[cx='349'][cy='64']")) == 1
}
