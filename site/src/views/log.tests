import test_tabs { BrowserTab, css, open_tab, wait }

with test_tabs

fn switch_to(tab: BrowserTab, offer: Str) {
  tab.click("Trade-offs")
  tab.click(offer)
  tab.click("Send to probe")
  wait(30s)
}

// The totals come from a separate model.
test "a whole flight is logged, and ends when no mode can go on" {
  tab = open_tab("/")
  tab.click("Fly to 2073")
  switch_to(tab, "14 years at 850 bit/s")
  tab.click("Fly to 2086")
  switch_to(tab, "7 years at 0 bit/s")
  tab.click("Fly to 2092")
  expect tab.texts(css(".score h3")) == ["You kept the Petrel going for 22 years."]
  expect tab.texts(css(".log tbody td:not(:nth-child(2))"))
    == ["2071–2072", "83.3 Gbit", "2073–2085", "299.3 Gbit", "2086–2092", "0.0 Gbit"]
  expect tab.texts(css(".score b")) == ["382.6 Gbit", "71%"]
  expect tab.has_text(css(".score"), "of the 533.8 Gbit")
  expect tab.attribute(css(".log tbody tr:last-child [role=img]"), "aria-label")
    == "Plasma probe, Magnetometer, Ray telescope, Dust counter, Optics heater, Tank heater, Port heater, Keel heater, Starboard heater"
  expect tab.has_text(css(".commands"), "No mode can last another year")
  expect tab.is_disabled("Fly a year")
}

test "the log begins with the present year" {
  tab = open_tab("/")
  tab.click("Log")
  expect tab.texts(css(".log tbody td:not(:nth-child(2))")) == ["2071", "41.7 Gbit"]
  expect tab.count(css(".score h3")) == 0
}

test "a flight that keeps changing its mode is logged in full" {
  set_time_limit(2m)
  tab = open_tab("/")
  for year in 2071..2092 {
    tab.click("Trade-offs")
    tab.click(css(".offers li:last-child button"))
    if year % 2 == 0 { tab.click(css(".offers li:first-child button")) }
    if tab.texts(css(".verdict h2")) == ["Lasts 1 year"] {
      tab.click(css(".offers li:nth-child(2) button"))
    }

    if not tab.is_disabled("Send to probe") { tab.click("Send to probe") }
    wait(30s)
    tab.click("Fly a year")
  }

  spans = tab.texts(css(".log tbody td:first-child"))

  // From 2089 on, only one offer lasts into the next year.
  expect spans == List.filled_by(18, i => "{2071 + i}") + ["2089–2092"]
}

test "a flight that stops in the radio's last good year doesn't beat a perfect one" {
  set_time_limit(2m)
  tab = open_tab("/")
  for _ in 2071..2090 {
    tab.click("Trade-offs")
    tab.click(css(".offers li:first-child button"))
    if tab.texts(css(".verdict h2")) == ["Lasts 1 year"] {
      tab.click(css(".offers li:nth-child(2) button"))
    }

    if not tab.is_disabled("Send to probe") { tab.click("Send to probe") }
    wait(30s)
    tab.click("Fly a year")
  }

  tab.click("Log")
  expect tab.texts(css(".score b")) == ["542.0 Gbit", "100%"]
  expect tab.has_text(css(".score"), "of the 542.0 Gbit that a perfect flight to 2090")
}

test "the keyboard can find out which heaters a leg ran" {
  tab = open_tab("/")
  tab.click("Log")
  tab.focus("Sent home")
  tab.press("tab")
  wait(1s)
  expect tab.texts(css("[role=tooltip]")) == [
    "High-rate radio, Camera, Spectrometer, Plasma probe, Magnetometer, Ray telescope, Dust counter, Port heater, Keel heater",
  ]
}
