import test_tabs { BrowserTab, css, wait }
import ../browsing { notices, present_year }
import ./planning {
  add_draft, enter, open_plan, open_two_changes, power_field, spans, upshot, year_and_total,
}

with test_tabs

test "Next step flies to a change and sends it, as one Undo" {
  tab = open_two_changes()
  tab.click("Next step")
  expect year_and_total(tab) == (2073, "83.3 Gbit") and spans(tab) == ["2073–2078", "2078–2086"]
  expect upshot(tab) == ["Holds to 2086, with 443.2 Gbit sent in all."]
  expect tab.texts(css(".verdict .eyebrow")) == ["The present mode · viable through 2078"]
  tab.click("Switching order")
  wait(2s)
  expect tab.texts(css("li.done .command"))
    == ["Switch off the ray telescope", "Switch off the port heater"]

  tab.click("Plan")
  tab.click("Undo")
  expect year_and_total(tab) == (2071, "0.0 Gbit")
  expect spans(tab) == ["2071–2073", "2073–2078", "2078–2086"]
}

test "three steps reach the end year with the plan's total" {
  tab = open_two_changes()
  for _ in 0..3 { tab.click("Next step") }
  expect year_and_total(tab) == (2086, "443.2 Gbit") and tab.is_disabled("Next step")
  expect notices(tab) == []
  tab.click("Log")
  expect tab.texts(css(".log tbody td:first-child")) == ["2071–2072", "2073–2077", "Since 2078"]
}

// Returns whether Next step is enabled, and the words beside it.
fn offered(tab: BrowserTab) -> (Bool, List<Text>) {
  (tab.is_enabled("Next step"), tab.texts(css("#next-step-words")))
}

test "the words beside Next step say what it will do, or why it's disabled" {
  expect offered(open_plan()) == (false, ["The plan is broken, so it can't be followed."])
  tab = open_two_changes(first_year: 2071, second_year: 2073)
  expect tab.attribute("Next step", "aria-describedby") == "next-step-words"
  expect offered(tab) == (true, ["Sends 2 commands this year."])
  tab.click("Next step")
  expect offered(tab) == (true, ["Flies to 2073 and sends 8 commands."])
  tab.click("Next step")
  expect offered(tab) == (true, ["Flies to 2086, the end year, and sends no commands."])
  tab.click("Next step")
  expect offered(tab) == (false, ["The plan is finished."])
  tab.click("Undo")
  enter(tab, "End year", "2087")
  expect offered(tab) == (false, ["The plan is broken, so it can't be followed."])
}

test "the words beside Next step count pauses, and tell of a change that has no commands" {
  tab = open_plan()
  enter(tab, "End year", "2073")
  add_draft(tab, 2072)
  expect offered(tab).1
    == ["Flies to 2072 and sends no commands, as the probe is already in the planned mode."]
  add_draft(tab, 2071)
  expect offered(tab).1
    == ["Sends no commands this year, as the probe is already in the planned mode."]
  tab.click("Remove the 2072 change")
  add_draft(tab, 2073)
  tab.click("Dust counter")
  add_draft(tab, 2071)
  expect offered(tab).1 == ["Sends 1 command this year."]
  tab.click("Next step")
  expect offered(tab).1 == ["Flies to 2073 and sends 3 commands."]
}

const unentered = "The end year hasn't been entered. Press to enter it."

test "a click on Next step only enters a typed end year, even one that mends the plan" {
  tab = open_plan()
  tab.click("Dust counter")
  add_draft(tab, 2072)
  tab.type("End year", "2073")
  before = offered(tab)
  tab.hover("Next step")
  tab.pointer_down()
  tab.pointer_up()
  expect present_year(tab) == 2071 and tab.is_enabled("Discard")
  expect before == (true, [unentered]) and tab.value("End year") == "2073"
  expect offered(tab) == (true, ["Flies to 2072 and sends 1 command."])
  tab.click("Next step")
  expect present_year(tab) == 2072 and spans(tab) == ["2072–2073"]
}

test "Next step enters or refuses what's typed in End year, and flies at another press" {
  tab = open_plan()
  to_2073: List<Text> = ["Flies to 2073, the end year, and sends no commands."]
  enter(tab, "End year", "2072")
  tab.type("End year", "2073")
  tab.click("Next step")
  expect present_year(tab) == 2071 and offered(tab).1 == to_2073

  tab.type("End year", "abc")
  expect offered(tab).1 == [unentered]
  tab.click("Next step")
  expect notices(tab) == ["End year must be a whole number from 2071 to 2092."]
  expect tab.value("End year") == "2073"
  expect present_year(tab) == 2071 and offered(tab).1 == to_2073
  tab.click("Next step")
  expect present_year(tab) == 2073
}

test "typing the end year that's already entered doesn't hold up Next step" {
  tab = open_plan()
  enter(tab, "End year", "2073")
  tab.type("End year", "2073")
  expect offered(tab) == (true, ["Flies to 2073, the end year, and sends no commands."])
  tab.click("Next step")
  expect present_year(tab) == 2073
}

// The detail is the count of clicks. test/next_step.mjs tries a click that moves the focus too.
test "a click with no pointer or key, as by voice, enters a typed end year and then flies" {
  tab = open_plan()
  tab.type("End year", "2073")
  tab.fire_event("Next step", "click", detail: "0")
  expect present_year(tab) == 2071 and spans(tab) == ["2071–2073"]
  tab.fire_event("Next step", "click", detail: "0")
  expect present_year(tab) == 2073
}

type Press = click | tap | enter_key | space_key

// Presses Next step, even if it's disabled, and returns what its words said as the press began.
// A click or the space bar is held down for `meanwhile`.
fn press_next_step(tab: BrowserTab, press: Press, meanwhile: fn()) -> Text {
  if press is :enter_key | :space_key {
    tab.focus("Plan sheet")
    if tab.is_disabled("Next step") { return offered(tab).1[0] }
    tab.press("shift+tab")
  }

  said = offered(tab).1[0]
  match press {
    :click => {
      tab.hover("Next step")
      tab.pointer_down()
      meanwhile()
      tab.pointer_up()
    }
    :tap => {
      tab.finger_down(css(".following"), 20.0, 20.0)
      tab.finger_up()
    }
    :enter_key => tab.press("enter")
    :space_key => {
      tab.key_down("space")
      meanwhile()
      tab.key_up("space")
    }
  }

  said
}

// Returns the year that these words would take a new flight to, and how many commands they'd send.
fn promise(said: Str) -> (Int, Int) {
  numbers = said.words().list().filter_map(word => word.replace(",", "").to_int())
  (numbers.first_where(it => it > 2070) else 2071, numbers.first_where(it => it < 2071) else 0)
}

// Returns the year, and how many commands were just sent.
fn outcome(tab: BrowserTab) -> (Int, Int) {
  if tab.is_enabled("Discard") { tab.click("Discard") }
  tab.click("Switching order")
  (present_year(tab), tab.count(css(".command")))
}

test "whatever has been typed, and however it's pressed, Next step does just what it said" {
  set_time_limit(2m)
  tab = open_plan()

  // The plan is broken, sends this year, flies and sends, only flies, or is finished.
  (change_year, end) =
    each<(Int?, Int)>((2072, 2092), (2071, 2073), (2073, 2073), (none, 2072), (none, 2071))
  tab.click("Dust counter")
  if change_year is some(year) { add_draft(tab, year) }
  enter(tab, "End year", "{end}")
  (field, typed) = each(
    ("End year", "2072"),
    ("End year", "2073"),
    ("End year", "2092"),
    ("End year", ""),
    (power_field, "900"),
  )
  tab.type(field, typed)
  said = press_next_step(tab, each(Press.click, :enter_key, :space_key), () => {})
  expect outcome(tab) == promise(said)
}

// A finger needs Chromium, which is too slow for all of those cases.
test "a tap on Next step does just what it said, too" {
  set_time_limit(2m)
  tab = open_plan()
  tab.click("Dust counter")
  add_draft(tab, 2072)
  enter(tab, "End year", each("2072", "2092"))
  tab.type("End year", each("2072", "2073", "2092"))
  said = press_next_step(tab, :tap, () => {})
  expect outcome(tab) == promise(said)
  tab.click("Plan")
  expect offered(tab).1 != [unentered]
}

test "Next step does what it said or nothing, if the plan changes while it's held down" {
  set_time_limit(2m)
  (tab, other) = (open_two_changes(first_year: 2072, second_year: 2073), open_plan())
  enter(tab, "End year", "2073")
  removed = each(2072, 2073)
  said = press_next_step(tab, each(Press.click, :space_key), () => {
    other.click("Remove the {removed} change")
  })

  expect promise(said) == (2072, 2)
  expect outcome(tab) == if removed == 2072 { (2071, 0) } else { (2072, 2) }
}

test "a click that began on a disabled Next step does nothing, even if the plan is mended meanwhile" {
  (tab, other) = (open_plan(), open_plan())

  // Measuring moves the test to Chromium. The simulated browser would drop this click by itself.
  _ = tab.bounding_box("Next step")
  said = press_next_step(tab, :click, () => enter(other, "End year", "2073"))
  expect tab.is_enabled("Next step") and outcome(tab) == promise(said)
}

test "a change in the end year is still a step, and the last flight discards the draft" {
  tab = open_plan()
  enter(tab, "End year", "2071")
  expect tab.is_disabled("Next step")
  tab.click("Camera")
  tab.click("Add to plan")
  tab.click("Next step")
  expect tab.texts(css(".verdict .eyebrow")) == ["The present mode · viable through 2078"]
  expect present_year(tab) == 2071 and tab.is_disabled("Next step")

  enter(tab, "End year", "2075")
  tab.click("Tank heater")
  tab.click("Next step")
  expect present_year(tab) == 2075 and tab.is_disabled("Discard")
}
