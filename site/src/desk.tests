import json
import test_tabs { BrowserTab, css, open_tab, wait }
import ./browsing { confirm_start_over, present_year }

with test_tabs

fn year_and_verdict(tab: BrowserTab) -> (Int, Text) {
  [verdict] = tab.texts(css(".verdict .eyebrow")) else panic("expected one verdict")
  (present_year(tab), verdict)
}

const fresh: (Int, Text) = (2071, "The present mode · viable through 2073")

// Returns a saved mode, which is the position of each switch.
fn saved_mode(running: [Device]) -> Text {
  `{"switches":` + json.encode(Device.all.map(device => running.has(device))) + "}"
}

test "the flight and the draft survive a reload" {
  tab = open_tab("/")
  tab.click("Fly a year")
  tab.click("Camera")
  tab.reload()
  expect year_and_verdict(tab) == (2072, "Your draft · viable through 2078")
}

test "a reload in the middle of switching finds the probe in the new mode" {
  tab = open_tab("/")
  tab.click("Camera")
  tab.click("Send to probe")
  tab.reload()
  expect year_and_verdict(tab) == (2071, "The present mode · viable through 2078")
}

test "undo takes back a flight, a send and a press, and redo repeats them" {
  tab = open_tab("/")
  expect tab.is_disabled("Undo") and tab.is_disabled("Redo")
  tab.click("Camera")
  tab.click("Send to probe")
  wait(1s)
  tab.click("Fly to 2078")
  tab.click("Undo")
  expect year_and_verdict(tab) == (2071, "The present mode · viable through 2078")
  tab.press("ctrl+z")
  expect year_and_verdict(tab) == (2071, "Your draft · viable through 2078")
  tab.click("Undo")
  expect year_and_verdict(tab) == fresh and tab.is_disabled("Undo")
  tab.press("ctrl+shift+z")
  tab.click("Redo")
  tab.click("Redo")
  expect year_and_verdict(tab) == (2078, "The present mode · viable through 2078")
}

test "undo in the middle of switching stops the replay" {
  tab = open_tab("/")
  tab.click("Mid-rate radio")
  tab.click("Send to probe")
  wait(1s)
  tab.click("Undo")
  wait(5s)
  expect tab.count(css("li.done")) == 0 and not tab.is_disabled("Send to probe")
}

test "starting over asks first, and can be undone" {
  tab = open_tab("/")
  expect tab.is_disabled("Start over")
  tab.click("Fly to 2073")
  tab.click("Start over")
  expect tab.has_text(css("dialog"), "Your flight has reached 2073.")

  // A reload keeps the flight, whether the question was declined or is still being asked.
  if each(true, false) { tab.press("escape") }
  tab.reload()
  expect present_year(tab) == 2073
  tab.click("Start over")
  confirm_start_over(tab)
  expect year_and_verdict(tab) == fresh and tab.count(css("dialog")) == 0
  tab.click("Undo")
  expect present_year(tab) == 2073
}

test "declining to start over changes nothing" {
  tab = open_tab("/")
  tab.click("Fly to 2073")
  tab.click("Camera")
  tab.type("Look ahead", "2080")
  (shown, saved) = (tab.screen(), tab.stored(:local, "petrel"))
  tab.click("Start over")
  if each(true, false) { tab.click("Cancel") } else { tab.press("escape") }
  expect tab.screen() == shown and tab.stored(:local, "petrel") == saved

  // Undo still takes back the last press, and no more.
  tab.click("Undo")
  expect year_and_verdict(tab) == (2073, "The present mode · viable through 2073")
}

test "the question is withdrawn if the flight leaves the year that it names" {
  (tab, other) = (open_tab("/"), open_tab("/"))
  tab.click("Fly a year")
  tab.click("Start over")

  // A shortcut can't change the flight from behind the question, but another tab can.
  tab.press("ctrl+z")
  expect tab.has_text(css("dialog"), "reached 2072.") and present_year(tab) == 2072
  other.click("Fly a year")
  expect tab.count(css("dialog")) == 0 and present_year(tab) == 2073
  tab.click("Start over")
  expect tab.has_text(css("dialog"), "reached 2073.")
}

test "two tabs share one flight, and neither can undo the other's work" {
  first = open_tab("/")
  second = open_tab("/")
  first.click("Camera")
  first.click("Send to probe")
  second.click("Fly to 2078")
  expect year_and_verdict(first) == (2078, "The present mode · viable through 2078")
  expect first.is_disabled("Undo")
  expect first.attribute("Camera", "aria-checked") == "false"
}

test "a saved draft with the receiver off isn't read" {
  tab = open_tab("/")
  tab.store(:local, "petrel", `{"draft":` + saved_mode([:receiver, :computer]) + "}")
  expect year_and_verdict(tab) == (2071, "Your draft")
  tab.store(:local, "petrel", `{"draft":` + saved_mode([:computer]) + "}")
  tab.reload()
  expect year_and_verdict(tab) == fresh
}

test "a saved draft with the radio in two modes isn't read" {
  tab = open_tab("/")
  both = saved_mode([:receiver, :computer, :mid_rate, :high_rate])
  tab.store(:local, "petrel", `{"draft":` + both + "}")
  tab.reload()
  expect year_and_verdict(tab) == fresh
}

// Returns a saved flight. The first version didn't give its number.
fn saved_flight(past: [[Device]], present: [Device], version: Int = 2) -> Text {
  mark = if version == 1 { "" } else { `"stet_version":` + "{version}," }
  modes = past.map(saved_mode).join(",")
  `{"mission":{` + mark + `"past":[` + modes + `],"present":` + saved_mode(present) + "}}"
}

test "a saved flight whose fuel would have frozen isn't read" {
  tab = open_tab("/")
  (warm, bare) = (inherited.running(), Mode.of([]).running())
  version = each(1, 2)
  tab.store(:local, "petrel", saved_flight([warm], warm, version: version))
  expect present_year(tab) == 2072
  tab.store(:local, "petrel", saved_flight([bare], warm, version: version))
  tab.reload()
  expect year_and_verdict(tab) == fresh
}

test "a flight that was saved earlier is counted by its finished years" {
  tab = open_tab("/")
  (busy, lean) = (inherited.running(), inherited.with_off(:camera).running())
  tab.store(:local, "petrel", saved_flight([busy, lean], lean, version: each(1, 2)))
  tab.reload()
  tab.click("Log")

  // That's a year at 1,320 bits a second, and one at 800.
  expect tab.texts(css(".total, .log tbody td:not(:nth-child(2))"))
    == ["66.9 Gbit", "2071", "41.7 Gbit", "Since 2072", "25.2 Gbit"]
}

// The starboard line is at 4.9996° in 2073.
const marginal = Mode.of([
  :high_rate, :spectrometer, :plasma_probe, :magnetometer, :optics_heater, :tank_heater,
  :keel_heater,
]).running()

test "a flight that the first version flew a year too far loses only that year" {
  tab = open_tab("/")
  tab.store(:local, "petrel", saved_flight([marginal, marginal], marginal, version: 1))
  tab.reload()
  tab.click("Discard")
  expect year_and_verdict(tab) == (2072, "The present mode · viable through 2072")
  expect tab.is_disabled("Fly a year")

  // This version could never have saved it.
  tab.store(:local, "petrel", saved_flight([marginal, marginal], marginal))
  tab.reload()
  expect year_and_verdict(tab) == fresh
}

test "the page goes on working when nothing can be saved" {
  tab = open_tab("/")
  tab.set_storage_full(true)
  tab.click("Camera")
  expect year_and_verdict(tab) == (2071, "Your draft · viable through 2078")
}

const unread = "The saved flight couldn't be read, so this is a new one."

test "a flight that a later version saved isn't dropped without a word" {
  tab = open_tab("/")
  tab.store(:local, "petrel", saved_flight([inherited.running()], inherited.running(), version: 3))
  tab.reload()
  expect year_and_verdict(tab) == fresh and tab.is_visible(unread)
}

test "however a save is damaged, the page either shows its year or says that it couldn't" {
  set_time_limit(2m)
  warm = inherited.running()
  whole = saved_flight([warm], warm)
  var saves = [whole, saved_flight(List.filled(100, warm), warm)]
    + List.filled_by(5, fifths => "{whole.first_bytes(1 + whole.size * fifths / 5)}")
  for device in Device.all {
    flipped = Device.all.filter(other => warm.has(other) != (other == device))
    saves += [saved_flight([flipped], warm), saved_flight([warm], flipped)]
  }

  tab = open_tab("/")
  expect not tab.is_visible(unread)
  for save in saves {
    tab.store(:local, "petrel", save)
    tab.reload()
    expect (present_year(tab), tab.is_visible(unread)) is (2072, false) | (2071, true)

    // Once a new flight is saved, there's no more to say.
    tab.click("Camera")
    expect not tab.is_visible(unread)
  }
}

// Returns a flight that has reached 2073 in the first mode, with this after its mission.
fn saved_in_2073(rest: Str) -> Text {
  flight = saved_flight([inherited.running(), inherited.running()], inherited.running())
  "{flight.strip_suffix("}") else flight},{rest}}"
}

test "a flight that was saved before there were plans opens with an empty one" {
  tab = open_tab("/")
  tab.store(:local, "petrel", saved_in_2073(`"draft":` + saved_mode(inherited.running())))
  tab.reload()
  tab.click("Plan")
  expect tab.texts(css(".total, .leg h4")) == ["83.3 Gbit", "2073–2092"]
  expect tab.value("End year") == "2092"

  tab.type("Most changes", "3")
  tab.click("Suggest")
  expect tab.texts(css(".upshot h3")) == ["Holds to 2092, with 443.2 Gbit sent in all."]
  expect tab.is_visible(css(".leg:first-child [aria-label='Remove the 2073 change']"))
}

test "so does one that was saved in the last year that any flight can reach" {
  longest = Device.all.filter(
    it => it.role is :vital | :heater or it.role == :instrument and it.bay != :optics
  )
  tab = open_tab("/")
  tab.store(:local, "petrel", saved_flight(List.filled(21, longest), longest))
  tab.reload()
  tab.click("Plan")
  expect tab.texts(css(".upshot h3, .leg h4"))
    == ["Holds to 2092, with 0.0 Gbit sent in all.", "2092"]
}

test "a saved plan isn't read if it's out of order or outside its years" {
  (end, years, is_read) = each<(Int, List<Int>, Bool)>(
    (2080, [2073, 2080], true),
    (2080, [2072], false),
    (2080, [2081], false),
    (2080, [2075, 2074], false),
    (2080, [2075, 2075], false),
    (2072, [], false),
    (2093, [], false),
  )
  mode = saved_mode(inherited.running())
  changes = years.map(it => `{"year":` + "{it}," + `"mode":` + mode + "}").join(",")
  tab = open_tab("/")
  tab.store(
    :local,
    "petrel",
    saved_in_2073(`"plan":{"end":` + "{end}," + `"changes":[` + changes + "]}"),
  )
  tab.reload()
  expect (present_year(tab), tab.is_visible(unread))
    == if is_read { (2073, false) } else { (2071, true) }
}
