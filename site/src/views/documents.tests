import test_tabs { css }
import ./planning { enter, open_plan }

with test_tabs

test "each document opens alone, and gives the focus back to its button as it closes" {
  tab = open_plan()
  for name in ["Handbook", "Mode sheet", "Plan sheet"] {
    tab.click(name)
    expect tab.attribute(css("dialog"), "aria-label") == name
    tab.click("Close")
    expect tab.count(css("dialog")) == 0 and tab.is_focused(name)
  }
}

test "a sheet is marked as failing by its own verdict, and not the other's" {
  tab = open_plan()
  is_plan_broken = each(true, false)
  if not is_plan_broken {
    enter(tab, "End year", "2073")
    tab.click("Tank heater")
  }

  for (name, is_failing) in [("Mode sheet", not is_plan_broken), ("Plan sheet", is_plan_broken)] {
    tab.click(name)
    expect tab.is_visible(css(".finding.failing")) == is_failing
    tab.click("Close")
  }
}
