import test_tabs { css, open_tab, wait }
import ../browsing { confirm_start_over, present_year }

with test_tabs

test "the probe flies as far as its mode is viable, and further once it's switched" {
  tab = open_tab("/")
  expect tab.texts(css(".standing dd")) == ["2071", "140 AU", "0.0 Gbit"]
  tab.click("Fly a year")
  tab.click("Fly to 2073")
  expect tab.texts(css(".standing dd")) == ["2073", "144 AU", "83.3 Gbit"]
  expect tab.texts(css(".verdict h2")) == ["Lasts 1 year"]
  expect tab.is_disabled("Fly a year") and tab.is_disabled("Fly on")
  expect tab.has_text(css(".commands"), "last good year")

  tab.click("Camera")
  tab.click("Send to probe")
  wait(1s)
  tab.click("Fly to 2078")

  // That's two years at 1,320 bits a second, and five at 800.
  expect tab.texts(css(".standing dd")) == ["2078", "154 AU", "209.5 Gbit"]
}

test "data that has reached home stays there when a leaner mode is sent" {
  tab = open_tab("/")
  tab.click("Fly to 2073")
  before = tab.texts(css(".total"))
  tab.click("Trade-offs")
  tab.click("14 years at 850 bit/s")
  tab.click("Send to probe")
  expect tab.texts(css(".total")) == before and before == ["83.3 Gbit"]
}

test "a mode that freezes a line can't be sent" {
  tab = open_tab("/")
  tab.click("Camera")
  expect not tab.is_disabled("Send to probe")
  tab.click("Plasma probe")
  expect tab.is_disabled("Send to probe")
  expect tab.is_visible("A mode that isn't viable can't be sent.")
}

test "a draft has to be sent or discarded before flying" {
  tab = open_tab("/")
  expect tab.is_disabled("Send to probe") and tab.is_disabled("Discard")
  tab.click("Camera")
  expect tab.is_disabled("Fly a year")
  tab.click("Discard")
  expect tab.attribute("Camera", "aria-checked") == "true"
  expect not tab.is_disabled("Fly a year")
}

test "the slider can't look at a year that has gone, and flying brings it back to the present" {
  tab = open_tab("/")
  tab.type("Look ahead", "2090")
  tab.click("Fly to 2073")
  expect tab.texts(css("output")) == ["2073"]
  tab.type("Look ahead", "2071")
  expect tab.value("Look ahead") == "2073"
}

test "a year that the slider refused doesn't come back after Undo" {
  tab = open_tab("/")
  tab.click("Fly to 2073")
  tab.type("Look ahead", "2072")
  tab.click("Undo")
  expect tab.texts(css("output, .stamp")) == ["2071"]
}

test "however the year changes, the cutaway shows the new one" {
  (tab, other) = (open_tab("/"), open_tab("/"))
  tab.click("Fly a year")
  tab.click("Fly a year")
  tab.click("Undo")
  tab.type("Look ahead", each("2072", "2090"))
  (actor, control) = if each(true, false) {
    (tab, each("Undo", "Redo", "Fly a year", "Start over"))
  } else {
    (other, each("Fly a year", "Start over"))
  }

  actor.click(control)
  if control == "Start over" { confirm_start_over(actor) }

  year = present_year(tab)
  expect year != 2072 and tab.texts(css("output, .stamp")) == ["{year}"]
}
