import test_tabs { BrowserTab, css }
import ../browsing { notices }
import ./planning {
  enter, marks, open_plan, open_two_changes, power_field, spans, upshot, warmth_field,
  year_and_total,
}

with test_tabs

fn suggested(tab: BrowserTab) -> List<Text> {
  tab.click("Suggest")
  tab.texts(css(".remark, .upshot h3"))
}

fn click_box(tab: BrowserTab, instrument: Str) {
  tab.click(css("fieldset label", text: instrument))
}

test "fewer changes send less, and with none the plan has to end sooner" {
  set_time_limit(2m)
  tab = open_plan()
  expect suggested(tab)
    == ["The best plan makes 14 changes.", "Holds to 2092, with 533.8 Gbit sent in all."]
  for (most, changes, total) in [
    (4, "4 changes", "477.8"), (3, "3 changes", "443.2"), (1, "1 change", "83.3"),
  ] {
    enter(tab, "Most changes", "{most}")
    expect suggested(tab)
      == ["The best plan makes {changes}.", "Holds to 2092, with {total} Gbit sent in all."]
  }

  enter(tab, "Most changes", "0")
  expect suggested(tab)[0] == "No plan fits. The latest end year that would is 2073."
  enter(tab, "End year", "2073")
  enter(tab, power_field, "836")
  expect suggested(tab)
    == ["The best plan makes 0 changes.", "Holds to 2073, with 83.3 Gbit sent in all."]
  enter(tab, power_field, "837")
  expect suggested(tab)[0] == "No plan fits. The latest end year that would is 2072."
  enter(tab, power_field, "5000")
  expect suggested(tab)[0] == "No plan fits, whatever the end year."
  expect year_and_total(tab) == (2071, "0.0 Gbit")
}

test "a suggestion keeps the reserves and the ticked instruments" {
  set_time_limit(2m)
  tab = open_plan()
  enter(tab, "End year", "2086")
  enter(tab, power_field, "2,000")
  enter(tab, warmth_field, "2")
  enter(tab, "Most changes", "3")
  expect suggested(tab)[1] == "Holds to 2086, with 402.4 Gbit sent in all."
  expect marks(tab).all(it => it.is_empty())
  click_box(tab, "Spectrometer")
  expect suggested(tab)[1] == "Holds to 2086, with 390.1 Gbit sent in all."
  expect tab.count(css(".leg [aria-label*=Spectrometer]")) == spans(tab).size

  click_box(tab, "Spectrometer")
  click_box(tab, "Camera")
  enter(tab, "End year", "2092")
  before = tab.stored(:local, "petrel")
  expect suggested(tab)[0] == "No plan fits. The latest end year that would is 2087."
  expect tab.stored(:local, "petrel") == before

  enter(tab, "End year", "2087")
  expect tab.texts(css(".remark")) == [""]
  tab.reload()
  tab.click("Plan")
  expect suggested(tab)[1] == "Holds to 2087, with 397.6 Gbit sent in all."
}

// Returns the devices that each leg runs, besides the vital ones.
fn running(tab: BrowserTab) -> List<Text> {
  List.filled_by(spans(tab).size, i => {
    tab.attribute(css(".leg:nth-child({i + 1}) .devices"), "aria-label")
      else panic("expected names")
  })
}

// With the port heater or the keel heater, the second leg would send as much.
test "among modes that send as much, a suggestion takes the one of least power" {
  tab = open_plan()
  enter(tab, "End year", "2075")
  expect suggested(tab)
    == ["The best plan makes 1 change.", "Holds to 2075, with 166.6 Gbit sent in all."]
  expect spans(tab) == ["2071–2072", "2072–2075"]
  expect running(tab)[1]
    == "High-rate radio, Camera, Spectrometer, Plasma probe, Magnetometer, Ray telescope, Dust counter"
  expect tab.texts(css(".spare"))[1].contains(" with 4,844 mW and ")
}

test "if every mode would send nothing, a suggestion takes the one of least power" {
  tab = open_plan()
  enter(tab, "End year", "2071")
  enter(tab, power_field, "4,901")
  tab.click("Suggest")
  expect running(tab) == [
    "Plasma probe, Magnetometer, Ray telescope, Dust counter, Tank heater, Keel heater, Starboard heater",
  ]
  expect tab.texts(css(".spare")) == ["Sends 0.0 Gbit, with 48,970 mW and 0.4° to spare."]
}

test "a tick, a number and a suggestion are one Undo each" {
  tab = open_two_changes()
  click_box(tab, "Magnetometer")
  enter(tab, "Most changes", "1")
  tab.click("Suggest")
  expect spans(tab).size < 3
  tab.click("Undo")
  expect spans(tab) == ["2071–2073", "2073–2078", "2078–2086"] and tab.value("Most changes") == "1"
  tab.click("Undo")
  expect tab.value("Most changes") == "21" and tab.count(css("input:checked")) == 1
  tab.click("Undo")
  expect tab.count(css("input:checked")) == 0 and spans(tab).size == 3
}

test "a bad number of changes is refused" {
  tab = open_plan()
  enter(tab, "Most changes", each("22", "-1", "2.5"))
  expect notices(tab) == ["Most changes must be a whole number from 0 to 21."]
  expect tab.value("Most changes") == "21"
}

test "following the best plan scores 100%" {
  set_time_limit(2m)
  tab = open_plan()
  tab.click("Suggest")
  for _ in 0..15 {
    expect upshot(tab) == ["Holds to 2092, with 533.8 Gbit sent in all."]
    tab.click("Next step")
  }

  expect year_and_total(tab) == (2092, "533.8 Gbit") and tab.is_disabled("Next step")
  tab.click("Log")
  expect tab.texts(css(".score b")) == ["533.8 Gbit", "100%"]
}
