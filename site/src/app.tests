import random
import test_tabs { css, open_tab }
import ./rules/craft { Device }

with test_tabs

test "the handbook gives each device's figures" {
  tab = open_tab("/")
  tab.click("Handbook")
  rows = tab.texts(css(".handbook tbody tr"))
  expect rows.size == 16
  expect rows[5] == "Camera 11,240 mW 5,600 mW 520 bit/s 8.0°"
  expect rows[15] == "Starboard heater 6,800 mW – – –"
  tab.press("escape")
  expect tab.count(css("dialog")) == 0
}

test "every topic fits a phone" {
  tab = open_tab("/")
  tab.resize(360, 740)
  tab.click("Mid-rate radio")
  for topic in ["Outlook", "Trade-offs", "Switching order", "Log"] {
    tab.click(topic)
    expect not tab.overflows_horizontally(css("html"))
  }
}

test "whatever is done to the page, the receiver stays on" {
  set_time_limit(2m)
  tab = open_tab("/")
  for _ in 0..20 {
    tab.run_random_steps(4)
    expect tab.count(css("[aria-label='Command receiver'][aria-checked=true]")) == 1
  }
}

test "whichever switches are pressed, a mode with a frosted line isn't called viable" {
  tab = open_tab("/")
  var presses = random.new(1), frosted = 0
  for _ in 0..60 {
    tab.click(Device.all[2 + presses.below(14)].label)
    if tab.count(css(".gauge.frozen")) == 0 { continue }
    frosted += 1
    expect tab.texts(css(".verdict h2")) == ["Not viable"] and tab.is_disabled("Send to probe")
  }

  expect 0 < frosted < 60
}

test "a phone keeps the gist of the verdict above the cutaway" {
  tab = open_tab("/")
  tab.resize(390, 800)
  tab.click("Camera")
  expect tab.texts(css(".glance > *")) == ["Lasts 8 years", "116.3 W of 132.4 W", "800 bit/s"]
}
