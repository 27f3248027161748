import test_tabs { BrowserTab, css, open_tab, wait }

with test_tabs

fn switch_to(tab: BrowserTab, offer: Str) {
  tab.click("Trade-offs")
  tab.click(offer)
  tab.click("Send to probe")
  wait(30s)
}

fn stints(tab: BrowserTab) -> List<Text> { tab.texts(css(".log tbody td:not(:nth-child(2))")) }

// Returns "Sent so far", and what the log says of it.
fn totals(tab: BrowserTab) -> List<Text> { tab.texts(css(".total, .score p")) }

// The totals come from a separate model.
test "a whole flight is logged, and ends when no mode can go on" {
  tab = open_tab("/")
  tab.click("Fly to 2073")
  switch_to(tab, "14 years at 850 bit/s")
  tab.click("Fly to 2086")
  switch_to(tab, "7 years at 0 bit/s")
  tab.click("Fly to 2092")
  expect tab.texts(css(".score h3")) == ["You kept the Petrel going for 22 years."]
  expect stints(tab)
    == ["2071–2072", "83.3 Gbit", "2073–2085", "299.3 Gbit", "Since 2086", "0.0 Gbit"]
  expect tab.texts(css(".score b")) == ["382.6 Gbit", "71%"]
  expect tab.has_text(css(".score"), "of the 533.8 Gbit")
  expect tab.attribute(css(".log tbody tr:last-child [role=img]"), "aria-label")
    == "Plasma probe, Magnetometer, Ray telescope, Dust counter, Optics heater, Tank heater, Port heater, Keel heater, Starboard heater"
  expect tab.has_text(css(".commands"), "No mode can last another year")
  expect tab.is_disabled("Fly a year")
}

test "a new flight has sent nothing, and has no score" {
  tab = open_tab("/")
  tab.click("Log")
  expect stints(tab) == ["Since 2071", "0.0 Gbit"]
  expect totals(tab) == ["0.0 Gbit", "Nothing has been flown yet."]
  expect tab.count(css(".score :is(h3, progress)")) == 0
}

test "a year counts once it's finished, in the mode that flew it" {
  tab = open_tab("/")
  tab.click("Fly to 2073")
  tab.click("Log")
  two_years: List<Text> = [
    "83.3 Gbit",
    "83.3 Gbit sent through 2072. That's 100% of the 83.3 Gbit that a perfect flight to 2073 would send.",
  ]
  expect totals(tab) == two_years and stints(tab) == ["Since 2071", "83.3 Gbit"]

  switch_to(tab, "14 years at 850 bit/s")
  tab.click("Log")
  expect totals(tab) == two_years
  expect stints(tab) == ["2071–2072", "83.3 Gbit", "Since 2073", "0.0 Gbit"]

  tab.click("Fly a year")
  expect totals(tab) == [
    "110.1 Gbit",
    "110.1 Gbit sent through 2073. That's 88% of the 125.0 Gbit that a perfect flight to 2074 would send.",
  ]
  expect tab.attribute(css(".score progress"), "value") == "88"

  tab.click("Fly to 2086")
  expect totals(tab) == [
    "382.6 Gbit",
    "382.6 Gbit sent through 2085. That's 79% of the 482.2 Gbit that a perfect flight to 2086 would send.",
  ]
  expect stints(tab) == ["2071–2072", "83.3 Gbit", "Since 2073", "299.3 Gbit"]
}

test "a flight that keeps changing its mode is logged in full" {
  set_time_limit(2m)
  tab = open_tab("/")
  for year in 2071..2092 {
    tab.click("Trade-offs")
    tab.click(css(".offers li:last-child button"))
    if year % 2 == 0 { tab.click(css(".offers li:first-child button")) }
    if tab.texts(css(".verdict h2")) == ["Lasts 1 year"] {
      tab.click(css(".offers li:nth-child(2) button"))
    }

    if not tab.is_disabled("Send to probe") { tab.click("Send to probe") }
    wait(30s)
    tab.click("Fly a year")
  }

  spans = tab.texts(css(".log tbody td:first-child"))

  // From 2089 on, only one offer lasts into the next year.
  expect spans == List.filled_by(18, i => "{2071 + i}") + ["Since 2089"]
}

test "the best offer that lasts into the next year always scores 100%" {
  set_time_limit(2m)
  tab = open_tab("/")
  for year in 2072..=2092 {
    tab.click("Trade-offs")
    tab.click(css(".offers li:first-child button"))
    if tab.texts(css(".verdict h2")) == ["Lasts 1 year"] {
      tab.click(css(".offers li:nth-child(2) button"))
    }

    if not tab.is_disabled("Send to probe") { tab.click("Send to probe") }
    wait(30s)
    tab.click("Fly a year")
    tab.click("Log")
    expect tab.texts(css(".score b"))[1] == "100%"
    if year >= 2090 {
      expect totals(tab) == [
        "533.8 Gbit",
        "533.8 Gbit sent through {year - 1}. That's 100% of the 533.8 Gbit that a perfect flight to {year} would send.",
      ]
    }
  }
}

test "the keyboard can find out which heaters a stint ran" {
  tab = open_tab("/")
  tab.click("Log")
  tab.focus("Sent home")
  tab.press("tab")
  wait(1s)
  expect tab.texts(css("[role=tooltip]")) == [
    "High-rate radio, Camera, Spectrometer, Plasma probe, Magnetometer, Ray telescope, Dust counter, Port heater, Keel heater",
  ]
}
