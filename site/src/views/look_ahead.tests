import test_tabs { BrowserTab, css, open_tab }
import ../browsing { confirm_start_over, present_year }

with test_tabs

test "looking ahead ages the cutaway, and leaves the verdict alone" {
  tab = open_tab("/")
  tab.click("Camera")
  expect (tab.count(css(".years .viable")), tab.count(css(".stamp"))) == (8, 0)
  tab.type("Look ahead", "2078")
  expect tab.count(css(".gauge.frozen")) == 0
  tab.type("Look ahead", "2079")
  expect tab.texts(css(".gauge.frozen b, .generator .output, .stamp b"))
    == ["2079", "116.6 W", "4.8°"]
  expect tab.texts(css(".verdict h2")) == ["Lasts 8 years"]
}

test "the slider marks as viable only the years from the present to the last good one" {
  tab = open_tab("/")
  tab.click("Fly a year")

  // The marks begin at 2071, and the mode fails in 2074.
  marks =
    List.filled_by(5, i => tab.attribute(css(".years span:nth-child({i + 1})"), "class") else "")
  expect marks == ["flown", "viable", "viable", "failing", ""]
}

test "the slider can't look at a year that has gone, and flying brings it back to the present" {
  tab = open_tab("/")
  tab.type("Look ahead", "2090")
  tab.click("Fly to 2073")
  expect tab.texts(css("output")) == ["2073"]
  tab.type("Look ahead", "2071")
  expect tab.value("Look ahead") == "2073"
}

test "a year that the slider refused doesn't come back after Undo" {
  tab = open_tab("/")
  tab.click("Fly to 2073")
  tab.type("Look ahead", "2072")
  tab.click("Undo")
  expect tab.texts(css("output, .stamp")) == ["2071"]
}

test "however the year changes, the cutaway shows the new one" {
  (tab, other) = (open_tab("/"), open_tab("/"))
  tab.click("Fly a year")
  tab.click("Fly a year")
  tab.click("Undo")
  tab.type("Look ahead", each("2072", "2090"))
  (actor, control) = if each(true, false) {
    (tab, each("Undo", "Redo", "Fly a year", "Start over"))
  } else {
    (other, each("Fly a year", "Start over"))
  }

  actor.click(control)
  if control == "Start over" { confirm_start_over(actor) }

  year = present_year(tab)
  expect year != 2072 and tab.texts(css("output, .stamp")) == ["{year}"]
}

fn is_in_view(tab: BrowserTab, target: Str, window_height: Int) -> Bool {
  box = tab.bounding_box(target)
  box.y >= 0.0 and box.y + box.height <= F64(window_height)
}

// Opens the suggested plan, which is several windows long, and goes back to the top of the page.
fn open_long_plan(width: Int, height: Int) -> BrowserTab {
  tab = open_tab("/")
  tab.resize(width, height)
  tab.click("Plan")
  tab.click("Suggest")
  scroll(tab, -10_000.0)
  tab
}

fn scroll(tab: BrowserTab, pixels: F64) { tab.scroll_by(css("html"), 0.0, pixels) }

test "a short, wide window can show the slider and Add to plan together" {
  set_time_limit(2m)
  (width, height) = each((1280, 560), (1366, 500))
  tab = open_long_plan(width, height)
  scroll(tab, 300.0)
  expect is_in_view(tab, "Add to plan", height) and is_in_view(tab, "Look ahead", height)
}

test "a tall window keeps the cutaway and the slider in view as the plan scrolls" {
  set_time_limit(2m)
  tab = open_long_plan(1440, 900)
  for _ in 0..4 {
    scroll(tab, 900.0)
    expect tab.bounding_box(css(".craft")).y == 8.0 and is_in_view(tab, "Look ahead", 900)
  }

  expect not is_in_view(tab, "Add to plan", 900)
}

test "at any window size, scrolling to the foot of the cutaway shows the slider" {
  set_time_limit(3m)
  tab = open_long_plan(1280, 800)
  for width in [360, 800, 1199, 1200, 1300, 2560] {
    for height in [300, 450, 580, 610, 720, 1100] {
      tab.resize(width, height)
      scroll(tab, -10_000.0)
      craft = tab.bounding_box(css(".craft"))

      // This leaves room under the cutaway for its caption and the slider.
      scroll(tab, craft.y + craft.height + 110.0 - F64(height))
      expect (width, height, is_in_view(tab, "Look ahead", height)) == (width, height, true)

      // Where the plan is beside the cutaway, the slider then stays for the rest of it.
      if tab.bounding_box(css(".side-panel")).x < craft.x + craft.width { continue }
      scroll(tab, 1_500.0)
      expect (width, height, is_in_view(tab, "Look ahead", height)) == (width, height, true)
    }
  }
}
