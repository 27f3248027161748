// A switch's preview: its words in the caption, and its changes of temperature in the bays.
import random
import test_tabs { BrowserTab, css, open_tab, wait }
import ../browsing { notices, present_year, random_switch }
import ../rules/craft { Bay }
import ../rules/forecast { is_viable }
import ../rules/mode { Mode }
import ../rules/thermal { temperature }
import ../wording { temperature_change }
import ./planning { add_draft, enter }

with test_tabs

fn point_at(tab: BrowserTab, switch: Str) -> Text {
  tab.hover(switch)
  tab.texts(css(".caption")).join("")
}

test "pointing at a switch shows what it would do, and changes nothing" {
  tab = open_tab("/")
  tab.hover("Camera")
  expect tab.texts(css(".caption"))
    == ["Camera off would save 11.2 W, send home 800 bit/s, and last 8 years."]
  expect tab.texts(css(".bay-optics .supposed")) == ["▼20.2"]
  tab.hover("Tank heater")
  expect tab.texts(css(".caption"))
    == ["Tank heater on would cost 6.4 W, send home 1,320 bit/s, and not be viable."]
  expect tab.texts(css(".bay-tank .supposed")) == ["▲8.5"]
  tab.hover(css(".verdict"))
  expect tab.count(css(".change")) == 0
  expect tab.texts(css(".verdict h2")) == ["Lasts 3 years"]
}

test "the preview counts from the present year" {
  tab = open_tab("/")
  tab.click("Fly to 2073")
  tab.hover("Mid-rate radio")
  expect tab.has_text(css(".caption"), "would save 14.9 W, send home 850 bit/s")
  tab.hover("Camera")
  expect tab.has_text(css(".caption"), "and last 6 years.")
}

test "a preview gives the rate in the slider's year, and counts the lifetime from it" {
  tab = open_tab("/")
  for (year, said) in [
    (2075, "In 2075: Mid-rate radio on would save 14.9 W, send home 805 bit/s, and last 4 years."),
    (2078, "In 2078: Mid-rate radio on would save 14.9 W, send home 743 bit/s, and last 1 year."),
    (2079, "In 2079: Mid-rate radio on would save 14.9 W, send home 724 bit/s, and not be viable."),
    (2082, "In 2082: Mid-rate radio on would save 14.9 W, send home 672 bit/s, and not be viable."),
    (2071, "Mid-rate radio on would save 14.9 W, send home 900 bit/s, and last 8 years."),
  ] {
    tab.type("Look ahead", "{year}")
    expect point_at(tab, "Mid-rate radio") == said
  }
}

test "even in a later year, a vital device has nothing to preview, and a press leaves it on" {
  tab = open_tab("/")
  tab.type("Look ahead", "2082")
  expect point_at(tab, "Command receiver") == "Command receiver is never switched off."
  expect tab.count(css(".change")) == 0
  tab.click("Flight computer")
  expect tab.attribute("Flight computer", "aria-checked") == "true"
  expect notices(tab) == ["Flight computer stays on."] and tab.is_disabled("Undo")
}

fn shown_mode(tab: BrowserTab) -> Mode {
  running = tab.texts(css(".switch[aria-checked=true] .name"))
  Mode.of(Device.all.filter(device => running.has(device.label)))
}

// Points at a switch and presses it, and compares its preview with what the press really did.
// Returns how long the new draft lasts from the slider's year.
fn check_preview(tab: BrowserTab, device: Device) -> Int {
  present = present_year(tab)
  [some(year)] = tab.texts(css(".look-ahead output")).map(it => it.to_int())
    else panic("expected the slider's year")
  before = shown_mode(tab)
  tab.hover(css(".verdict"))
  said = point_at(tab, device.label)
  badges = tab.texts(css(".supposed"))
  tab.click(device.label)
  after = shown_mode(tab)

  var lasts = 0
  while is_viable(after, year + lasts) { lasts += 1 }
  cost = after.load() - before.load()
  expect said
    == [
      if year == present { "" } else { "In {year}: " },
      "{device.label} {if after.is_on(device) { "on" } else { "off" }} would ",
      if cost > 0 { "cost {watts(cost)}, " } else { "save {watts(-cost)}, " },
      "send home {bit_rate(sent(after, year))}, and ",
      if lasts == 0 { "not be viable." } else { "last {years(lasts)}." },
    ].join("")

  changes = Bay.all.map(bay => temperature(after, year, bay) - temperature(before, year, bay))
  expect badges == changes.filter(it => it.abs() >= 50).map(temperature_change)
  lasts
}

test "in any year, a preview's figures are those of the mode that the press then drafts" {
  set_time_limit(2m)
  tab = open_tab("/")
  flown = each(0, 2)
  for _ in 0..flown { tab.click("Fly a year") }
  var dice = random.new(1), viable = 0
  for year in 2071..=2095 {
    tab.type("Look ahead", "{year}")
    if dice.below(3) == 0 and tab.is_enabled("Discard") { tab.click("Discard") }
    for _ in 0..2 {
      if check_preview(tab, random_switch(edit dice)) > 0 { viable += 1 }
    }
  }

  expect 3 < viable < 47
}

const switching = "The probe is switching, so there's no preview yet."

test "a preview has no figures until the order has played" {
  tab = open_tab("/")
  tab.click("Trade-offs")
  tab.click("16 years at 900 bit/s")
  tab.click("Send to probe")
  expect point_at(tab, "Keel heater") == switching
  expect point_at(tab, "Starboard heater") == switching

  // The figures come without the pointer having to move.
  wait(20s)
  expect tab.texts(css(".caption"))
    == ["Starboard heater off would save 6.8 W, send home 900 bit/s, and not be viable."]
  expect point_at(tab, "Keel heater")
    == "Keel heater on would cost 4.4 W, send home 900 bit/s, and last 13 years."
}

test "at each step of an order, from Send or Next step, no switch previews a figure" {
  set_time_limit(2m)
  tab = open_tab("/")
  tab.click("Trade-offs")
  tab.click("16 years at 900 bit/s")
  if each(true, false) {
    tab.click("Send to probe")
  } else {
    tab.click("Plan")
    enter(tab, "End year", "2080")
    add_draft(tab, 2072)
    tab.click("Next step")
    tab.click("Switching order")
  }

  tab.type("Look ahead", each("2071", "2080"))
  var steps_seen = Set<Text>()
  while tab.texts(css("li.next .command")) is [step] {
    steps_seen.add(step)
    for device in reverse Device.all {
      expect (point_at(tab, device.label), tab.count(css(".change"))) == (switching, 0)
    }

    wait(900ms)
  }

  expect steps_seen.size == tab.count(css("li.done")) and steps_seen.size > 5
  expect check_preview(tab, :keel_heater) > 0
}
