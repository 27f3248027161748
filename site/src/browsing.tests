// Steps and readings that the page's tests share. The Plan tab's are in views/planning.tests.
import random
import test_tabs { BrowserTab, css }
import ./rules/craft { Device }

// Returns the year in the masthead.
pub fn present_year(tab: BrowserTab) -> Int {
  [shown] = tab.texts(css(".standing div:first-child dd")) else panic("expected one year")
  shown.to_int() else panic("expected a year")
}

// Returns the first sentence of each notice.
pub fn notices(tab: BrowserTab) -> List<Text> {
  tab.texts(css(".toast")).map(text => "{text.cut('.').0}.")
}

// Answers yes to the question that Start over asks.
pub fn confirm_start_over(tab: BrowserTab) { tab.click(css("dialog button", text: "Start over")) }

// It's never a vital device, since pressing one of those drafts nothing.
pub fn random_switch(edit dice: random.Rng) -> Device {
  movable = Device.all.filter(device => device.role != :vital)
  movable[dice.below(movable.size)]
}

pub data Download { name: Text, lines: List<Text> }

// Downloads the open sheet. Each line has single spaces between its columns, as a row read from the
// screen does.
pub fn download_sheet(tab: BrowserTab) -> Download {
  earlier = tab.downloads().size
  tab.click("Download")

  // The tab lists only its ten latest.
  expect tab.downloads().size == min(earlier + 1, 10)
  file = tab.downloads().last() else panic("expected a download")
  Download { name: file.name, lines: file.text().lines().map(it => it.words().list().join(" ")) }
}

// Returns the headings, paragraphs, items and rows of the open dialog.
pub fn dialog_lines(tab: BrowserTab) -> List<Text> { tab.texts(lines_of_dialog) }

const lines_of_dialog = css("dialog :is(h2, h3, h4, li, p, tr)")

// Goes over to print, and sees that the open dialog has all of its lines and no buttons, and that
// the rest of the page has gone.
pub fn expect_printed_whole_and_alone(tab: BrowserTab) {
  on_screen = dialog_lines(tab)
  tab.set_printing(true)
  expect dialog_lines(tab) == on_screen and tab.texts(css("button")) == []
  expect tab.texts(css(".page :not(dialog, dialog *, :has(dialog))")).all(text => text.is_empty())

  // A box that scrolled would cut its end off.
  paper = tab.bounding_box(css("dialog"))
  expect tab.bounding_boxes(lines_of_dialog)
    .all(box => box.y + box.height <= paper.y + paper.height)

  // A sheet's sections are left out, since a table's box reaches into the margin around them.
  expect not tab.overflows_horizontally(css("dialog, dialog :has(table):not(.sections, section)"))
}
