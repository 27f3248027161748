// Steps and readings that the tests of the Plan tab share.
import test_tabs { BrowserTab, css, open_tab }
import ../browsing { present_year }

pub const power_field = "Power reserve (mW)"
pub const warmth_field = "Warmth reserve (°)"

pub fn open_plan() -> BrowserTab {
  tab = open_tab("/")
  tab.click("Plan")
  tab
}

pub fn enter(tab: BrowserTab, field: Str, typed: Str) {
  tab.type(field, typed)
  tab.press("enter")
}

pub fn add_draft(tab: BrowserTab, year: Int) {
  tab.type("Look ahead", "{year}")
  tab.click("Add to plan")
}

// Plans a change to a busy mode, and then one to a lean mode. With these years the plan only just
// holds: it breaks if any of them is a year later.
pub fn open_two_changes(
  first_year: Int = 2073,
  second_year: Int = 2078,
  end: Int = 2086,
) -> BrowserTab {
  tab = open_plan()
  enter(tab, "End year", "{end}")
  for (offer, year) in [
    ("8 years at 1,190 bit/s", first_year),
    ("16 years at 900 bit/s", second_year),
  ] {
    tab.click("Trade-offs")
    tab.click(offer)
    tab.click("Plan")
    add_draft(tab, year)
  }

  tab
}

pub fn upshot(tab: BrowserTab) -> List<Text> { tab.texts(css(".upshot > *")) }

pub fn spans(tab: BrowserTab) -> List<Text> { tab.texts(css(".leg h4")) }

pub fn steps(tab: BrowserTab) -> List<Text> { tab.texts(css(".leg .step")) }

// Returns each leg's marks.
pub fn marks(tab: BrowserTab) -> List<List<Text>> {
  List.filled_by(spans(tab).size, i => tab.texts(css(".leg:nth-child({i + 1}) .badge")))
}

// Returns the year and "Sent so far".
pub fn year_and_total(tab: BrowserTab) -> (Int, Text) {
  [total] = tab.texts(css(".total")) else panic("expected one total")
  (present_year(tab), total)
}
