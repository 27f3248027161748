import test_tabs { BrowserTab, css, open_tab }
import ../browsing { confirm_start_over, notices }
import ./planning {
  add_draft, enter, marks, open_plan, open_two_changes, power_field, spans, steps, upshot,
  warmth_field, year_and_total,
}

with test_tabs

test "the first mode alone is broken in 2074, and holds to 2073" {
  tab = open_plan()
  expect upshot(tab) == ["Broken in 2074.", "The generator is 1,169 mW short."]
  expect spans(tab) == ["2071–2092"] and tab.count(css(".spare")) == 0
  expect tab.is_disabled("Next step")
  enter(tab, "End year", "2073")
  expect upshot(tab) == ["Holds to 2073, with 83.3 Gbit sent in all."]
  expect tab.texts(css(".leg :is(h4, .note, .spare)"))
    == ["2071–2073", "The present mode", "Sends 83.3 Gbit, with 836 mW and 6.1° to spare."]
}

test "a bad end year is refused, and the old one is kept" {
  tab = open_plan()
  enter(tab, "End year", "2073")
  enter(tab, "End year", each("2070", "2093", "2080.5", "x", "", "99999999999999999999"))
  expect notices(tab) == ["End year must be a whole number from 2071 to 2092."]
  expect tab.value("End year") == "2073" and spans(tab) == ["2071–2073"]
  tab.click("Undo")
  expect tab.value("End year") == "2092"
}

test "two changes hold to 2086, leave the probe alone, and survive a reload" {
  tab = open_two_changes()
  if each(false, true) {
    tab.reload()
    tab.click("Plan")
  }

  expect upshot(tab) == ["Holds to 2086, with 443.2 Gbit sent in all."]
  expect spans(tab) == ["2071–2073", "2073–2078", "2078–2086"]
  expect tab.texts(css(".spare")) == [
    "Sends 83.3 Gbit, with 836 mW and 6.1° to spare.",
    "Sends 187.8 Gbit, with 11 mW and 1.3° to spare.",
    "Sends 172.1 Gbit, with 375 mW and 0.0° to spare.",
  ]
  expect tab.texts(css(".leg:nth-child(2) :is(.note, .step)")) == [
    "2 commands in 2073, when the generator gives 128,336 mW:",
    "1. Switch off the ray telescope 122,080 mW",
    "2. Switch off the port heater 118,480 mW",
  ]
  expect tab.texts(css(".leg .initial")) == ["P", "K", "K", "P", "S"]
  expect year_and_total(tab) == (2071, "0.0 Gbit")
  tab.click("Discard")
  expect tab.texts(css(".verdict .eyebrow")) == ["The present mode · viable through 2073"]
}

test "a broken plan has no commands or figures from the leg that fails on" {
  tab = open_two_changes(second_year: 2079)
  expect upshot(tab) == ["Broken in 2079.", "The generator is 1,904 mW short."]
  expect spans(tab) == ["2071–2073", "2073–2079", "2079–2086"]
  expect steps(tab) == [] and tab.count(css(".spare")) == 1
}

test "a plan that breaks in its last leg keeps the earlier commands" {
  tab = open_two_changes(end: 2087)
  expect upshot(tab) == [
    "Broken in 2087.",
    "The generator is 1,396 mW short.",
    "The camera is at 7.8°, below its limit of 8.0°.",
  ]
  expect steps(tab).size == 2 and tab.count(css(".leg:nth-child(2) .step")) == 2

  enter(tab, "End year", "2077")
  expect notices(tab) == ["The change for 2078 is outside the plan's years, and was dropped."]
  expect spans(tab) == ["2071–2073", "2073–2077"]
  tab.click("Undo")
  expect spans(tab) == ["2071–2073", "2073–2078", "2078–2087"]
}

test "an earlier end year names all the changes that it drops" {
  tab = open_plan()
  tab.click("Suggest")
  enter(tab, "End year", "2087")
  expect notices(tab)
    == ["The changes for 2088, 2089, 2090 are outside the plan's years, and were dropped."]
  expect spans(tab).last() == "2087"
  expect upshot(tab) == ["Holds to 2087, with 500.5 Gbit sent in all."]
}

test "if both of a year's modes fail in it, the faults of each are named" {
  tab = open_plan()
  tab.click("Tank heater")
  add_draft(tab, 2074)
  expect upshot(tab) == [
    "Broken in 2074.",
    "The generator is 1,169 mW short.",
    "After the change in 2074: The generator is 7,569 mW short.",
  ]
}

test "a change's commands are on the power of its own year" {
  tab = open_plan()
  enter(tab, "End year", "2073")
  tab.click("Dust counter")
  add_draft(tab, 2071)
  tab.click("Dust counter")
  add_draft(tab, 2072)
  expect upshot(tab) == ["Holds to 2073, with 81.4 Gbit sent in all."]
  expect spans(tab) == ["2071–2072", "2072–2073"]
  expect steps(tab)[1..] == ["1. Switch on the dust counter 128,700 mW"]

  tab.click("Remove the 2072 change")
  add_draft(tab, 2073)
  expect upshot(tab) == ["Holds to 2073, with 79.5 Gbit sent in all."]
  expect steps(tab)[1..] == [
    "1. Pause the keel heater 118,920 mW",
    "2. Switch on the dust counter 124,300 mW",
    "3. Resume the keel heater 127,500 mW",
  ]
}

test "flying past a change by hand drops it, and doesn't send it" {
  tab = open_plan()
  enter(tab, "End year", "2073")
  tab.click("Dust counter")
  add_draft(tab, 2072)
  tab.click("Discard")
  tab.click("Fly to 2073")
  expect notices(tab) == ["The change for 2072 is outside the plan's years, and was dropped."]
  expect spans(tab) == ["2073"] and tab.attribute("Dust counter", "aria-checked") == "true"
  tab.click("Undo")
  expect spans(tab) == ["2071–2072", "2072–2073"]
}

test "the end year keeps up with the present, and nothing can be added after it" {
  tab = open_plan()
  enter(tab, "End year", "2071")
  tab.click("Fly a year")
  expect tab.value("End year") == "2072" and not tab.is_disabled("Add to plan")
  enter(tab, "End year", "2071")
  expect notices(tab) == ["End year must be a whole number from 2072 to 2092."]
  tab.type("Look ahead", "2073")
  expect tab.is_disabled("Add to plan")
  expect tab.is_visible("The slider is at 2073, after the plan's end.")
}

test "a change can be opened as the draft, and put back altered" {
  tab = open_two_changes()
  tab.click("Open as draft: the 2073 change")
  expect tab.texts(css(".verdict h2, output")) == ["2073", "Lasts 8 years"]
  tab.click("Port heater")
  tab.click("Add to plan")
  expect spans(tab).size == 3 and upshot(tab)[0] == "Broken in 2077."
}

test "sending by hand leaves the changes, and has them checked afresh" {
  tab = open_two_changes()
  tab.click("Open as draft: the 2073 change")
  tab.click("Send to probe")
  tab.click("Plan")
  expect upshot(tab) == ["Holds to 2086, with 435.0 Gbit sent in all."]
  expect tab.texts(css(".leg:nth-child(2) .note")) == ["The probe is already in this mode."]
}

test "Start over clears the plan" {
  tab = open_two_changes()
  tab.click("Start over")
  confirm_start_over(tab)
  expect spans(tab) == ["2071–2092"] and tab.is_disabled("Start over")
}

test "two tabs work on one plan" {
  (tab, other) = (open_two_changes(), open_plan())
  tab.type("End year", "2080")
  other.click("Remove the 2073 change")
  tab.press("enter")
  expect spans(tab) == ["2071–2078", "2078–2080"] and spans(other) == spans(tab)
  expect other.is_disabled("Undo")
}

test "each field keeps its own typing, even while another tab changes the plan" {
  (tab, other) = (open_plan(), open_plan())
  tab.type(power_field, "375")
  enter(other, power_field, "900")
  expect [power_field, warmth_field, "Most changes", "End year"].map(field => tab.value(field))
    == ["375", "0", "21", "2092"]
  tab.press("enter")
  expect other.value(power_field) == "375"
}

test "a reserve marks the legs that have less to spare, and the plan still holds" {
  tab = open_two_changes()
  (power, warmth) = ("Below the power reserve", "Below the warmth reserve")
  expect marks(tab) == [[], [], []]
  enter(tab, power_field, "375")
  expect marks(tab) == [[], [power], []]
  enter(tab, power_field, "376")
  expect marks(tab) == [[], [power], [power]]
  enter(tab, warmth_field, "1")
  expect marks(tab) == [[], [power], [power, warmth]]
  enter(tab, power_field, "0")
  expect marks(tab) == [[], [], [warmth]]
  expect upshot(tab) == ["Holds to 2086, with 443.2 Gbit sent in all."]
  tab.click("Undo")
  tab.reload()
  tab.click("Plan")
  expect (tab.value(power_field), tab.value(warmth_field)) == ("376", "1")
}

test "a bad reserve is refused, and the old one is kept" {
  tab = open_plan()
  (field, most) = each((power_field, 50_000), (warmth_field, 20))
  enter(tab, field, "{most}")
  enter(tab, field, each("−1", "-1", "1.5", "x", "{most + 1}"))
  expect notices(tab) == ["{field} must be a whole number from 0 to {most}."]
  expect tab.value(field) == "{most}"
}

test "reserves change no verdict, offer or score" {
  tab = open_plan()
  tab.click("Fly a year")
  readings = css(".verdict, .offers b, .score")
  var before = List<Text>()
  for topic in ["Trade-offs", "Log"] {
    tab.click(topic)
    before += tab.texts(readings)
  }

  tab.click("Plan")
  enter(tab, power_field, "50,000")
  enter(tab, warmth_field, "20")
  var after = List<Text>()
  for topic in ["Trade-offs", "Log"] {
    tab.click(topic)
    after += tab.texts(readings)
  }

  expect after == before and not tab.is_disabled("Fly to 2073")
}

test "the longest plan, its sheet and all five tabs fit a phone" {
  set_time_limit(2m)
  tab = open_plan()
  tab.resize(360, 740)
  tab.click("Suggest")
  enter(tab, power_field, "50000")
  for part in ["html", "[role=tablist]", ".planner"] {
    expect not tab.overflows_horizontally(css(part))
  }

  tab.click("Plan sheet")
  expect not tab.overflows_horizontally(css(".sheet"))
}

fn tab_to(tab: BrowserTab, name: Str) {
  for _ in 0..80 {
    if tab.count(css(":focus")) == 1 and tab.name_of(css(":focus")) == name { return }
    tab.press("tab")
  }

  panic("the Tab key never reached {name}")
}

test "a plan can be made, changed and followed by keyboard" {
  set_time_limit(2m)
  tab = open_tab("/")
  tab_to(tab, "Outlook")
  for _ in 0..3 { tab.press("right") }
  tab_to(tab, "Most changes")
  tab.type("Most changes", "3")
  tab_to(tab, "Suggest")
  tab.press("enter")
  expect spans(tab) == ["2071–2073", "2073–2078", "2078–2086", "2086–2092"]

  tab_to(tab, "Open as draft: the 2078 change")
  tab.press("enter")
  tab_to(tab, "Remove the 2078 change")
  tab.press("enter")
  expect upshot(tab)[0] == "Broken in 2079." and tab.is_focused(css(".legs"))
  tab_to(tab, "Add to plan")
  tab.press("enter")
  tab_to(tab, "Next step")
  for _ in 0..4 { tab.press("enter") }
  expect year_and_total(tab) == (2092, "443.2 Gbit")
}

test "whatever is done in the Plan tab, the page goes on and its save can be read" {
  set_time_limit(2m)
  tab = open_two_changes()
  for _ in 0..10 {
    tab.run_random_steps(6)
    tab.reload()
    tab.click("Plan")
    expect upshot(tab).size > 0 and tab.count(css(".alert.warning")) == 0
  }
}
