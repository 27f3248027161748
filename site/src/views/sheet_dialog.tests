import test_tabs { BrowserTab, css, open_tab }
import ../browsing { Download, dialog_lines, download_sheet, expect_printed_whole_and_alone }

with test_tabs

fn rows(tab: BrowserTab, section: Int) -> List<Text> {
  own = ".sections > section:nth-child({section}) > :not(.subsection)"
  tab.texts(css("{own} tbody tr:has(td + td)"))
}

// Returns each line of the back-out, once it's seen that the file ends with the same ones.
fn back_out(tab: BrowserTab) -> List<Text> {
  shown = tab.texts(css(".subsection :is(h4, p, tr)")).filter(line => not line.is_empty())
  lines = download_sheet(tab).lines.map(line => line.lower_ascii())
  expect lines[(lines.find("back-out") else lines.size)..] == shown.map(line => line.lower_ascii())
  shown
}

test "the sheet gives the draft's switches, figures and order" {
  tab = open_tab("/")
  tab.click("Camera")
  tab.click("Mode sheet")
  expect tab.texts(css(".finding p")) == [
    "Viable through 2078. Lasts 8 years, and sends home 176.7 Gbit before it has to be left in 2078.",
    "2079: The starboard line is at 4.8°, below its limit of 5.0°.",
  ]
  expect rows(tab, 1).size == 16
  expect rows(tab, 1)[5..7] == ["Camera On Off 0 mW", "Spectrometer On On 8,630 mW"]
  expect rows(tab, 2)[2..4] == ["Starboard line (limit 5.0°) 6.8° 4.8°", "Command bay 26.5° 25.5°"]
  expect rows(tab, 3) == [
    "Generator 132,400 mW 116,576 mW",
    "Load 116,260 mW 116,260 mW",
    "Spare 16,140 mW 316 mW",
    "Gathered 800 bit/s 800 bit/s",
    "Link 1,500 bit/s 1,208 bit/s",
    "Sent home 800 bit/s 800 bit/s",
    "Lost 0 bit/s 0 bit/s",
  ]
  expect rows(tab, 4) == ["1. Switch off the camera 116,260 mW 16,140 mW"]
  tab.click("Close")
  expect tab.count(css("dialog")) == 0
}

test "the sheet doesn't call a mode with a cold line viable" {
  tab = open_tab("/")
  tab.click("Camera")
  tab.click("Plasma probe")
  tab.click("Mode sheet")
  expect tab.texts(css(".finding p"))
    == ["Not viable.", "2071: The starboard line is at 0.6°, below its limit of 5.0°."]
}

test "the sheet downloads as text" {
  tab = open_tab("/")
  tab.click("Mode sheet")
  expect tab.is_visible("The probe is already in this mode.")
  Download { name, lines } = download_sheet(tab)
  expect name == "petrel-mode-2071.txt"
  expect lines[..4] == [
    "PETREL MODE SHEET, 2071",
    "",
    "Viable through 2073. Lasts 3 years, and sends home 83.3 Gbit before it has to be left in 2073.",
    "2074: The generator is 1,169 mW short.",
  ]
  expect lines.has("Spare 4,900 mW −1,169 mW")
  expect lines.last() == "The probe is already in this mode."
}

test "a later sheet counts only the years that are left" {
  tab = open_tab("/")
  tab.click("Fly to 2073")
  tab.click("Mode sheet")
  expect tab.texts(css(".sheet h2, .finding b")) == [
    "Petrel mode sheet, 2073",
    "Viable through 2073. Lasts 1 year, and sends home 0.0 Gbit before it has to be left in 2073.",
  ]
  expect rows(tab, 3)[0] == "Generator 128,336 mW 126,331 mW"
  tab.click("Close")
  tab.click("Trade-offs")
  tab.click("14 years at 850 bit/s")
  tab.click("Mode sheet")
  expect tab.texts(css(".finding b")) == [
    "Viable through 2086. Lasts 14 years, and sends home 299.3 Gbit before it has to be left in 2086.",
  ]
}

test "the sheet's order counts each surge, and the file has every row that the screen does" {
  tab = open_tab("/")
  tab.click("Starboard heater")
  tab.click("Mid-rate radio")
  tab.click("Mode sheet")
  expect rows(tab, 4) == [
    "1. Switch off the high-rate radio 93,700 mW 38,700 mW",
    "2. Switch on the mid-rate radio 118,800 mW 13,600 mW",
    "3. Switch on the starboard heater 119,400 mW 13,000 mW",
  ]

  // The power runs out in 2078, when the probe is 154 AU from home.
  expect rows(tab, 3)[4..]
    == ["Link 900 bit/s 743 bit/s", "Sent home 900 bit/s 743 bit/s", "Lost 420 bit/s 577 bit/s"]

  lines = download_sheet(tab).lines
  shown = [1, 2, 3, 4].flat_map(section => rows(tab, section))
  expect shown.size == 16 + 12 + 7 + 3
  expect lines.filter(line => shown.has(line)) == shown
}

test "the sheet gives no order to a mode that takes too much power" {
  tab = open_tab("/")
  tab.click("Tank heater")
  tab.click("Mode sheet")
  expect tab.texts(css(".finding p")) == ["Not viable.", "2071: The generator is 1,500 mW short."]
  expect rows(tab, 4).is_empty()
  expect tab.has_text(css(".sections > section:nth-child(4)"), "takes more power than there is")
}

test "the printed sheet has its verdict, sections and command, and no buttons or cutaway" {
  tab = open_tab("/")
  tab.click("Dust counter")
  tab.click("Mode sheet")
  for_the_screen: List<Text> = ["Download", "Print", "Close", css(".craft")]
  expect for_the_screen.all(label => tab.is_visible(label))

  tab.set_printing(true)
  expect tab.texts(css(".finding b")) == [
    "Viable through 2075. Lasts 5 years, and sends home 159.1 Gbit before it has to be left in 2075.",
  ]
  expect tab.texts(css(".sections h3")).map(title => title.lower_ascii())
    == ["switches", "temperatures", "power and data", "order of switching"]
  expect rows(tab, 4) == ["1. Switch off the dust counter 123,320 mW 9,080 mW"]
  expect for_the_screen.filter(label => tab.is_visible(label)) == []
}

// These drafts have no order, a short one and a long one. The window is too short for any of them.
test "any sheet is printed whole, and nothing else is" {
  set_time_limit(2m)
  tab = open_tab("/")
  tab.resize(each(700, 1280), 500)
  tab.click("Trade-offs")
  tab.click(each("Tank heater", "Mid-rate radio", "22 years at 0 bit/s"))
  tab.click("Mode sheet")
  expect dialog_lines(tab).size > 40
  expect_printed_whole_and_alone(tab)
}

test "a draft's sheet has a back-out, which the tab doesn't, and it goes with the draft" {
  tab = open_tab("/")
  tab.click("Dust counter")
  tab.click("Switching order")
  expect not tab.screen().contains("Switch on the dust counter")
  tab.click("Mode sheet")
  expect back_out(tab) == [
    "Back-out",
    "To go back to the present mode in 2071, if something misbehaves.",
    "Step Demand Spare",
    "1. Switch on the dust counter 128,700 mW 3,700 mW",
  ]
  expect tab.texts(css(".sheet button")) == ["Download", "Print", "Close"]
  tab.click("Close")
  tab.click("Discard")
  tab.click("Mode sheet")
  expect back_out(tab) == []
}

test "an offer's back-out is the same on the screen, in the file and in print" {
  tab = open_tab("/")
  tab.click("Trade-offs")
  tab.click("8 years at 1,190 bit/s")
  tab.click("Mode sheet")
  expect rows(tab, 4) == [
    "1. Switch off the ray telescope 122,080 mW 10,320 mW",
    "2. Switch off the port heater 118,480 mW 13,920 mW",
  ]
  commands: List<Text> = [
    "1. Switch on the port heater 122,080 mW 10,320 mW",
    "2. Switch on the ray telescope 129,400 mW 3,000 mW",
  ]
  expect back_out(tab)[3..] == commands
  tab.set_printing(true)
  expect tab.texts(css(".subsection tbody tr:has(td + td)")) == commands
}

test "a back-out begins with the last device that was switched" {
  tab = open_tab("/")
  for heater in ["Port heater", "Keel heater", "Starboard heater"] { tab.click(heater) }
  tab.click("Mode sheet")
  expect back_out(tab)[3..] == [
    "1. Switch off the starboard heater 119,500 mW 12,900 mW",
    "2. Switch on the keel heater 123,900 mW 8,500 mW",
    "3. Switch on the port heater 127,500 mW 4,900 mW",
  ]
}

test "a draft with a cold line has neither an order nor a back-out" {
  tab = open_tab("/")
  for instrument in ["Camera", "Spectrometer", "Plasma probe"] { tab.click(instrument) }
  tab.click("Mode sheet")
  expect tab.has_text(css(".finding"), "The starboard line is at")
  expect rows(tab, 4) == [] and back_out(tab) == []
  expect not tab.downloads()[0].text().contains("Switch o")
}

// Switching the camera straight back on would take 133,100 mW of 132,400.
test "a back-out that can't retrace its order within the power goes another way, and says so" {
  tab = open_tab("/")
  tab.click("Camera")
  tab.click("Mode sheet")
  expect back_out(tab)[2..] == [
    "Retracing the order would take more power than there is, so this goes another way.",
    "Step Demand Spare",
    "1. Pause the keel heater 111,860 mW 20,540 mW",
    "2. Switch on the camera 128,700 mW 3,700 mW",
    "3. Resume the keel heater 127,500 mW 4,900 mW",
  ]
}

test "a later back-out is on that year's power" {
  tab = open_tab("/")
  tab.click("Fly a year")
  tab.click("Dust counter")
  tab.click("Mode sheet")
  expect back_out(tab)[1..] == [
    "To go back to the present mode in 2072, if something misbehaves.",
    "Step Demand Spare",
    "1. Switch on the dust counter 128,700 mW 1,659 mW",
  ]
}
