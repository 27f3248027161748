import random
import test_tabs { css, open_tab, wait }
import ./browsing {
  dialog_lines, download_sheet, expect_printed_whole_and_alone, present_year, random_switch,
}

with test_tabs

test "the example in README.md works as it's shown" {
  tab = open_tab("/")
  verdict = css(".verdict h2, .faults li")
  expect tab.texts(verdict) == ["Lasts 3 years", "2074 The generator is 1,169 mW short."]
  tab.click("Mid-rate radio")
  tab.click("Camera")
  expect tab.texts(verdict)
    == ["Not viable", "2071 The starboard line is at 2.0°, below its limit of 5.0°."]
  tab.click("Starboard heater")
  expect tab.texts(verdict)[0] == "Lasts 13 years"

  tab.click("Switching order")
  expect tab.texts(css(".steps li")) == [
    "1 Switch off the high-rate radio 93,700 mW 38,700 mW spare",
    "2 Switch off the camera 82,460 mW 49,940 mW spare",
    "3 Switch on the mid-rate radio 107,560 mW 24,840 mW spare",
    "4 Switch on the starboard heater 108,160 mW 24,240 mW spare",
  ]

  tab.click("Mode sheet")
  expect tab.has_text(css(".finding"), "Viable through 2083.")
  commands = "tbody tr:has(td + td)"
  expect tab.count(css(".sections > section:last-child > :not(.subsection) {commands}")) == 4
  expect tab.count(css(".subsection {commands}")) == 6
  expect download_sheet(tab).name == "petrel-mode-2071.txt"

  tab.click("Close")
  tab.click("Send to probe")
  wait(4s)
  tab.click("Fly to 2083")
  expect present_year(tab) == 2083 and tab.has_text(css(".commands"), "last good year")
}

// Some of the cold limits are never reached, so only this would notice a slip in one of those.
test "the handbook gives each device's figures" {
  tab = open_tab("/")
  tab.click("Handbook")
  expect tab.texts(css(".handbook tbody tr")) == [
    "Command receiver 18,600 mW – – −20.0°",
    "Flight computer 27,250 mW – – −20.0°",
    "Low-rate radio 9,450 mW 3,100 mW 420 bit/s −10.0°",
    "Mid-rate radio 18,900 mW 6,200 mW 900 bit/s −10.0°",
    "High-rate radio 33,800 mW 9,400 mW 1,500 bit/s −10.0°",
    "Camera 11,240 mW 5,600 mW 520 bit/s 8.0°",
    "Spectrometer 8,630 mW 4,800 mW 310 bit/s 4.0°",
    "Plasma probe 7,310 mW 2,700 mW 210 bit/s −15.0°",
    "Magnetometer 3,070 mW 600 mW 90 bit/s −25.0°",
    "Ray telescope 5,420 mW 1,900 mW 130 bit/s −15.0°",
    "Dust counter 4,180 mW 1,200 mW 60 bit/s −15.0°",
    "Optics heater 5,500 mW – – –",
    "Tank heater 6,400 mW – – –",
    "Port heater 3,600 mW – – –",
    "Keel heater 4,400 mW – – –",
    "Starboard heater 6,800 mW – – –",
  ]
  tab.press("escape")
  expect tab.count(css("dialog")) == 0
}

// Its colors are checked by test/printing.mjs.
test "the handbook is printed whole, and nothing else is" {
  set_time_limit(2m)
  tab = open_tab("/")
  tab.resize(each(500, 1280), 500)
  tab.click("Handbook")
  expect dialog_lines(tab).size > 20
  expect_printed_whole_and_alone(tab)
}

test "every topic fits a phone" {
  tab = open_tab("/")
  tab.resize(360, 740)
  tab.click("Mid-rate radio")
  for topic in ["Outlook", "Trade-offs", "Switching order", "Plan", "Log"] {
    tab.click(topic)
    expect not tab.overflows_horizontally(css("html"))
  }
}

// A tip inside a button is let off, since pressing an offer shows its mode in the cutaway.
test "no tip is for the pointer alone" {
  tab = open_tab("/")
  tab.click("Mid-rate radio")
  tab.click(
    each("Outlook", "Trade-offs", "Switching order", "Plan", "Log", "Handbook", "Mode sheet")
  )
  stop = ":is(button, [tabindex='0'][data-tip])"
  expect tab.count(css("[data-tip]")) > 0
  expect tab.count(css("[data-tip]:not({stop}, {stop} *)")) == 0
}

test "whatever is done to the page, the receiver stays on" {
  set_time_limit(2m)
  tab = open_tab("/")
  for _ in 0..20 {
    tab.run_random_steps(4)
    expect tab.count(css("[aria-label='Command receiver'][aria-checked=true]")) == 1
  }
}

// The reload leaves Undo with no years to take back.
test "no control takes years from the flight without asking, even if it's pressed twice" {
  set_time_limit(2m)
  tab = open_tab("/")
  tab.click("Fly to 2073")
  tab.reload()
  presses = each(1, 2)
  var reached = Set<Text>()
  for _ in 0..tab.count(css("button")) {
    tab.press("tab")
    if tab.count(css("button:focus")) == 0 { continue }
    reached.add(tab.name_of(css("button:focus")))
    for _ in 0..presses { tab.press("enter") }
    tab.press("escape")
    expect present_year(tab) == 2073
  }

  // It went from the masthead to the last button, which is the open topic's tab.
  expect reached.has("Start over")
    and reached.has(tab.name_of(css("[role=tab][aria-selected=true]")))
}

test "whichever switches are pressed, a mode with a frosted line isn't called viable" {
  set_time_limit(2m)
  tab = open_tab("/")
  var presses = random.new(1), frosted = 0
  for _ in 0..60 {
    tab.click(random_switch(edit presses).label)
    if tab.count(css(".gauge.frozen")) == 0 { continue }
    frosted += 1
    expect tab.texts(css(".verdict h2")) == ["Not viable"] and tab.is_disabled("Send to probe")
  }

  expect 0 < frosted < 60
}

test "a phone keeps the gist of the verdict above the cutaway" {
  tab = open_tab("/")
  tab.resize(390, 800)
  tab.click("Camera")
  expect tab.texts(css(".glance > *")) == ["Lasts 8 years", "116.3 W of 132.4 W", "800 bit/s"]
  tab.click("Discard")
  tab.click("Fly to 2073")
  expect tab.texts(css(".glance > *")) == ["Lasts 1 year", "127.5 W of 128.3 W", "1,320 bit/s"]
  tab.click("Tank heater")
  expect tab.texts(css(".glance > b")) == ["Not viable"]
}
