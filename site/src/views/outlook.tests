import test_tabs { BrowserTab, css, open_tab, wait }
import ../rules/tradeoffs { last_possible_year }
import ./chart { last_charted_year }

with test_tabs

// Returns the first, the eleventh and the last point of a line, which are 2071, 2081 and 2095.
fn sample(tab: BrowserTab, line: Str) -> List<Text> {
  drawn = tab.attribute(css("polyline.{line}"), "points") else panic("there's no such line")
  points = drawn.words().list()
  [points[0], points[10], points[24]]
}

test "the figures are those of the draft, in the year that's looked at" {
  tab = open_tab("/")
  tab.click("Camera")
  tab.type("Look ahead", "2081")
  expect tab.texts(css(".readout")) == [
    "Load 116.3 W Generator 112.8 W",
    "Port +12.7° Keel +13.9° Starboard −0.7° Spectrometer +10.7°",
    "Gathered 800 Link 1,148 Sent home 800 Lost 0",
  ]
  tab.click("Low-rate radio")
  expect tab.texts(css(".readout"))[2] == "Gathered 800 Link 321 Sent home 321 Lost 479"
}

test "each line is drawn from its own figures" {
  tab = open_tab("/")
  expect sample(tab, "available") == ["0.0,12.7", "41.7,45.3", "100.0,86.0"]
  expect sample(tab, "load") == ["0.0,20.8", "41.7,20.8", "100.0,20.8"]
  expect sample(tab, "port_line") == ["0.0,31.4", "41.7,39.9", "100.0,51.8"]
  expect sample(tab, "keel_line") == ["0.0,25.8", "41.7,33.3", "100.0,43.9"]
  expect sample(tab, "starboard_line") == ["0.0,64.8", "41.7,71.8", "100.0,81.6"]
  expect sample(tab, "equipment") == ["0.0,3.6", "41.7,8.6", "100.0,15.5"]
  expect sample(tab, "gathered") == ["0.0,17.5", "41.7,17.5", "100.0,17.5"]
  expect sample(tab, "capacity") == ["0.0,6.3", "41.7,28.3", "100.0,48.1"]
  expect sample(tab, "sent") == ["0.0,17.5", "41.7,28.3", "100.0,48.1"]
}

test "the years that have been flown keep their own mode in the charts" {
  tab = open_tab("/")
  tab.click("Fly to 2073")
  tab.click("Camera")
  expect sample(tab, "load") == ["0.0,20.8", "41.7,39.6", "100.0,39.6"]
}

test "the charts mark the present, the year that's looked at and the failure" {
  tab = open_tab("/")
  tab.click("Camera")
  tab.click("Send to probe")
  wait(1s)
  for _ in 0..3 { tab.click("Fly a year") }
  tab.type("Look ahead", "2083")

  // The charts span 24 years, so 2074, 2079 and 2083 are an eighth, a third and half of the way.
  for (mark, place) in [("flown", "12.5%"), ("failed", "33.3"), ("cursor", "50%")] {
    style = tab.attribute(css("figure:first-child .{mark}"), "style") else ""
    expect style.contains(place)
  }
}

test "the charts reach past the failure of every mode" {
  expect last_possible_year + 1 < last_charted_year
}
