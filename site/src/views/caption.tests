import test_tabs { BrowserTab, css, open_tab }

with test_tabs

fn point_at(tab: BrowserTab, switch: Str) -> Text {
  tab.hover(switch)
  tab.texts(css(".caption")).join("")
}

test "a preview gives the rate in the slider's year, and counts the lifetime from it" {
  tab = open_tab("/")
  for (year, said) in [
    (2075, "In 2075: Mid-rate radio on would save 14.9 W, send home 805 bit/s, and last 4 years."),
    (2078, "In 2078: Mid-rate radio on would save 14.9 W, send home 743 bit/s, and last 1 year."),
    (2079, "In 2079: Mid-rate radio on would save 14.9 W, send home 724 bit/s, and not be viable."),
    (2082, "In 2082: Mid-rate radio on would save 14.9 W, send home 672 bit/s, and not be viable."),
    (2071, "Mid-rate radio on would save 14.9 W, send home 900 bit/s, and last 8 years."),
  ] {
    tab.type("Look ahead", "{year}")
    expect point_at(tab, "Mid-rate radio") == said
  }
}
