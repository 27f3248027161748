import random
import test_tabs { BrowserTab, css, open_tab, wait }
import ../browsing { download_sheet, random_switch }

with test_tabs

// Returns the commands, or what's said in their place: in the tab, on the sheet and in its file.
fn listings(tab: BrowserTab) -> List<List<Text>> {
  in_tab = tab.texts(css(".topic :is(.command, .demand, .empty)"))
  tab.click("Mode sheet")
  on_sheet = tab.texts(css(".sections > section:last-child :is(tbody tr:has(td + td), p.muted)"))
  lines = download_sheet(tab).lines
  tab.click("Close")
  heading = lines.find("ORDER OF SWITCHING") else panic("expected the order's heading")
  framing: List<Text> = ["", "Step Demand Spare", "BACK-OUT"]
  in_file =
    lines[heading + 1..].filter(it => not framing.has(it) and not it.starts_with("To go back"))
  [in_tab, on_sheet, in_file]
}

test "the order frees power before it spends any" {
  tab = open_tab("/")
  tab.click("Switching order")
  expect tab.has_text(css(".empty"), "There's nothing to switch yet.")
  tab.click("Starboard heater")
  tab.click("Mid-rate radio")
  expect tab.texts(css(".budget b")) == ["132,400 mW", "127,500 mW"]
  expect tab.texts(css(".command")) == [
    "Switch off the high-rate radio",
    "Switch on the mid-rate radio",
    "Switch on the starboard heater",
  ]
  expect tab.texts(css(".demand")) == ["93,700 mW", "118,800 mW", "119,400 mW"]
  expect tab.texts(css(".spare")) == ["38,700 mW spare", "13,600 mW spare", "13,000 mW spare"]
  expect tab.attribute(css("li:nth-child(2) .bar"), "viewBox") == "0 0 1324 10"
  expect tab.attribute(css("li:nth-child(2) .steady"), "width") == "1126"
  expect tab.attribute(css("li:nth-child(2) .surge"), "width") == "62"
}

test "a heater is paused to make room for the camera's surge" {
  tab = open_tab("/")
  tab.click("Camera")
  tab.click("Send to probe")
  wait(1s)
  tab.click("Camera")
  expect tab.texts(css(".command"))
    == ["Pause the keel heater", "Switch on the camera", "Resume the keel heater"]
  expect tab.texts(css(".demand")) == ["111,860 mW", "128,700 mW", "127,500 mW"]
}

test "there's no order to a mode that takes too much power" {
  tab = open_tab("/")
  tab.click("Tank heater")
  tab.click("Switching order")
  expect tab.texts(css(".empty"))
    == ["This mode takes more power than there is, so no order of switching can reach it."]
  expect tab.is_disabled("Send to probe")
}

test "a draft that would freeze a line has no commands in the tab, on the sheet or in the file" {
  tab = open_tab("/")
  tab.click("Switching order")
  tab.click("Dust counter")
  tab.click("Keel heater")
  expect tab.texts(css(".faults span"))
    == ["The starboard line is at 3.9°, below its limit of 5.0°."]
  none_listed: List<Text> = ["There's no order of switching, because this mode isn't viable."]
  expect listings(tab) == [none_listed, none_listed, none_listed]

  tab.click("Keel heater")
  there_and_back: List<Text> = [
    "1. Switch off the dust counter 123,320 mW 9,080 mW",
    "1. Switch on the dust counter 128,700 mW 3,700 mW",
  ]
  expect listings(tab)
    == [["Switch off the dust counter", "123,320 mW"], there_and_back, there_and_back]
}

test "a cold draft whose surge wouldn't fit either is refused for the surge" {
  tab = open_tab("/")
  tab.click("Trade-offs")
  tab.click("16 years at 900 bit/s")
  tab.click("Send to probe")
  wait(30s)
  for _ in 2071..2079 { tab.click("Fly a year") }
  tab.click("Switching order")
  for switch in ["High-rate radio", "Spectrometer", "Port heater", "Starboard heater"] {
    tab.click(switch)
  }

  expect tab.texts(css(".verdict h2, .faults li"))
    == ["Not viable", "2079 The starboard line is at 1.4°, below its limit of 5.0°."]
  none_listed: List<Text> = [
    "There's too little power for the dust counter's start-up surge, even with other devices paused.",
  ]
  expect listings(tab) == [none_listed, none_listed, none_listed]
}

test "whatever is drafted, sent or undone, commands are listed just for a viable draft" {
  set_time_limit(2m)
  tab = open_tab("/")
  tab.click("Fly a year")
  tab.click("Switching order")
  var presses = random.new(1), refused = 0, listed = 0
  for _ in 0..40 {
    control = match presses.below(8) {
      0 => "Send to probe"
      1 => "Undo"
      2 => "Discard"
      else => random_switch(edit presses).label
    }

    if tab.is_disabled(control) { continue }
    tab.click(control)
    if tab.texts(css(".verdict h2")) == ["Not viable"] {
      refused += 1
      expect listings(tab).all(said => said.size == 1 and said[0].contains("no order of switching"))
    } else if tab.has_text(css(".verdict .eyebrow"), "Your draft") {
      listed += 1
      expect tab.count(css(".command")) > 0
    }
  }

  expect refused > 5 and listed > 5
}

test "sending plays each step on the cutaway" {
  tab = open_tab("/")
  tab.click("Mid-rate radio")
  tab.click("Send to probe")
  expect tab.texts(css(".bay-radio [aria-checked=true] .name")) == ["High-rate radio"]
  expect tab.texts(css("li.next .command")) == ["Switch off the high-rate radio"]
  wait(1s)
  expect tab.count(css(".bay-radio [aria-checked=true]")) == 0
  expect tab.is_disabled("Fly a year")
  wait(1s)
  expect tab.texts(css(".bay-radio [aria-checked=true] .name")) == ["Mid-rate radio"]
  expect tab.count(css("li.done")) == 2 and not tab.is_disabled("Fly a year")
}

test "a press during the replay starts from the mode that was sent" {
  tab = open_tab("/")
  tab.click("Mid-rate radio")
  tab.click("Send to probe")
  tab.click("Tank heater")
  wait(5s)
  expect tab.texts(css(".command")) == ["Switch on the tank heater"]
  expect tab.texts(css(".bay-radio [aria-checked=true] .name")) == ["Mid-rate radio"]
  expect tab.count(css("li.done")) == 0
}

test "a switch that the replay hasn't reached moves from where it's shown" {
  tab = open_tab("/")
  tab.click("Camera")
  tab.click("Send to probe")
  expect tab.attribute("Camera", "aria-checked") == "true"
  tab.click("Camera")
  expect tab.attribute("Camera", "aria-checked") == "false"
}
