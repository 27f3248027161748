import random
import test_tabs { BrowserTab, css }
import ./browsing { dialog_lines, download_sheet, expect_printed_whole_and_alone, present_year }
import ./rules/mode { Mode }
import ./rules/plan { Change }
import ./rules/tradeoffs { offers }
import ./views/planning {
  add_draft, enter, open_plan, open_two_changes, power_field, steps, warmth_field,
}

with test_tabs

// Returns the lines of the sheet, once it's seen that its file has the same ones, and flags
// just those that are marked on the screen.
fn read_sheet(tab: BrowserTab) -> List<Text> {
  tab.click("Plan sheet")
  file = download_sheet(tab)
  expect file.name == "petrel-plan-{present_year(tab)}.txt"
  in_file = file.lines.filter(line => not line.is_empty())
  shown = dialog_lines(tab).filter(line => not line.is_empty())
  marked = tab.texts(css(".sheet .mark"))
  flagged = shown.map(line => if marked.has(line) { "!!! {line} !!!" } else { line })
  expect in_file.map(line => line.lower_ascii()) == flagged.map(line => line.lower_ascii())
  shown
}

test "the sheet and its file give the terms, and each leg's devices, figures and commands" {
  tab = open_two_changes()
  enter(tab, power_field, "375")
  enter(tab, warmth_field, "1")
  enter(tab, "Most changes", "4")
  tab.click(css("fieldset label", text: "Camera"))
  lines = read_sheet(tab)
  expect lines[..2] == ["Petrel plan sheet, 2071", "Holds to 2086, with 443.2 Gbit sent in all."]
  expect tab.texts(css(".mark")) == ["Below the power reserve.", "Below the warmth reserve."]
  expect lines[3..] == [
    "On in every suggested leg: Camera.",
    "Term Value",
    "Sent so far 0.0 Gbit",
    "End year 2086",
    "Power reserve 375 mW",
    "Warmth reserve 1°",
    "Most changes to suggest 4",
    "2071–2073",
    "Running: Command receiver, Flight computer, High-rate radio, Camera, Spectrometer, Plasma probe, Magnetometer, Ray telescope, Dust counter, Port heater, Keel heater.",
    "Sends 83.3 Gbit, with 836 mW and 6.1° to spare.",
    "The probe is already in this mode.",
    "2073–2078",
    "Running: Command receiver, Flight computer, High-rate radio, Camera, Spectrometer, Plasma probe, Magnetometer, Dust counter, Keel heater.",
    "Sends 187.8 Gbit, with 11 mW and 1.3° to spare.",
    "Below the power reserve.",
    "2 commands in 2073, when the generator gives 128,336 mW:",
    "Step Demand Spare",
    "1. Switch off the ray telescope 122,080 mW 6,256 mW",
    "2. Switch off the port heater 118,480 mW 9,856 mW",
    "Back-out of the 2073 change",
    "To go back to the previous mode in 2073, if something misbehaves.",
    "Retracing the order would take more power than there is, so this goes another way.",
    "Step Demand Spare",
    "1. Switch on the ray telescope 125,800 mW 2,536 mW",
    "2. Switch on the port heater 127,500 mW 836 mW",
    "2078–2086",
    "Running: Command receiver, Flight computer, Mid-rate radio, Camera, Plasma probe, Ray telescope, Dust counter, Port heater, Starboard heater.",
    "Sends 172.1 Gbit, with 375 mW and 0.0° to spare.",
    "Below the warmth reserve.",
    "8 commands in 2078, when the generator gives 118,491 mW:",
    "Step Demand Spare",
    "1. Switch off the high-rate radio 84,680 mW 33,811 mW",
    "2. Switch off the spectrometer 76,050 mW 42,441 mW",
    "3. Switch off the magnetometer 72,980 mW 45,511 mW",
    "4. Switch off the keel heater 68,580 mW 49,911 mW",
    "5. Switch on the mid-rate radio 93,680 mW 24,811 mW",
    "6. Switch on the ray telescope 94,800 mW 23,691 mW",
    "7. Switch on the port heater 96,500 mW 21,991 mW",
    "8. Switch on the starboard heater 103,300 mW 15,191 mW",
    "Back-out of the 2078 change",
    "To go back to the previous mode in 2078, if something misbehaves.",
    "Retracing the order would take more power than there is, so this goes another way.",
    "Step Demand Spare",
    "1. Switch off the mid-rate radio 84,400 mW 34,091 mW",
    "2. Switch off the ray telescope 78,980 mW 39,511 mW",
    "3. Switch off the port heater 75,380 mW 43,111 mW",
    "4. Switch off the starboard heater 68,580 mW 49,911 mW",
    "5. Switch on the high-rate radio 111,780 mW 6,711 mW",
    "6. Switch on the spectrometer 115,810 mW 2,681 mW",
    "7. Switch on the magnetometer 114,680 mW 3,811 mW",
    "8. Switch on the keel heater 118,480 mW 11 mW",
  ]
}

test "a plan that starts and ends in a later year has one leg, and counts what has been sent" {
  tab = open_plan()
  tab.click("Fly to 2073")
  enter(tab, "End year", "2073")
  lines = read_sheet(tab)
  expect lines[..2] == ["Petrel plan sheet, 2073", "Holds to 2073, with 83.3 Gbit sent in all."]
  expect lines[3..] == [
    "On in every suggested leg: nothing is ticked.",
    "Term Value",
    "Sent so far 83.3 Gbit",
    "End year 2073",
    "Power reserve 0 mW",
    "Warmth reserve 0°",
    "Most changes to suggest 21",
    "2073",
    "Running: Command receiver, Flight computer, High-rate radio, Camera, Spectrometer, Plasma probe, Magnetometer, Ray telescope, Dust counter, Port heater, Keel heater.",
    "Sends 0.0 Gbit, with 836 mW and 6.1° to spare.",
    "The probe is already in this mode.",
  ]
}

test "a broken plan's sheet and file have no total, and no commands from the leg that fails on" {
  lines = read_sheet(open_two_changes(second_year: 2079))
  expect lines[1..3] == ["Broken in 2079.", "The generator is 1,904 mW short."]
  expect lines.filter(line => line.contains("Switch ") or line.contains("Sends "))
    == ["Sends 83.3 Gbit, with 836 mW and 6.1° to spare."]
  expect lines.count(line => line.starts_with("Running: ")) == 3
}

test "a sheet keeps the commands that come before the leg that fails" {
  lines = read_sheet(open_two_changes(end: 2087))
  expect lines[1] == "Broken in 2087."
  expect lines.filter(line => line.contains("Switch ") or line.starts_with("Back-out")) == [
    "1. Switch off the ray telescope 122,080 mW 6,256 mW",
    "2. Switch off the port heater 118,480 mW 9,856 mW",
    "Back-out of the 2073 change",
    "1. Switch on the ray telescope 125,800 mW 2,536 mW",
    "2. Switch on the port heater 127,500 mW 836 mW",
  ]
}

// Returns the title and commands of a leg's back-out. The terms come before the first leg.
fn back_out(tab: BrowserTab, leg: Int) -> List<Text> {
  part = ".sections > section:nth-child({leg + 2}) .subsection"
  tab.texts(css("{part} :is(h4, tbody tr:has(td + td))"))
}

test "each change has a back-out to the mode before it, as long as it has commands" {
  end = each(2086, 2087)
  tab = open_two_changes(first_year: 2071, second_year: 2073, end: end)
  expect not tab.screen().lower_ascii().contains("back-out")
  lines = read_sheet(tab)
  expect back_out(tab, 0) == [
    "Back-out of the 2071 change",
    "1. Switch on the port heater 122,080 mW 10,320 mW",
    "2. Switch on the ray telescope 129,400 mW 3,000 mW",
  ]
  if end == 2087 {
    expect lines[1] == "Broken in 2087." and back_out(tab, 1) == []
    return
  }

  expect back_out(tab, 1) == [
    "Back-out of the 2073 change",
    "1. Switch off the starboard heater 96,500 mW 31,836 mW",
    "2. Switch off the port heater 92,900 mW 35,436 mW",
    "3. Switch off the ray telescope 87,480 mW 40,856 mW",
    "4. Switch off the mid-rate radio 68,580 mW 59,756 mW",
    "5. Switch on the keel heater 72,980 mW 55,356 mW",
    "6. Switch on the magnetometer 76,650 mW 51,686 mW",
    "7. Switch on the spectrometer 89,480 mW 38,856 mW",
    "8. Switch on the high-rate radio 127,880 mW 456 mW",
  ]
}

test "a device that a change only paused isn't put back, and a change with no commands has no back-out" {
  tab = open_plan()
  enter(tab, "End year", "2073")
  tab.click("Dust counter")
  add_draft(tab, 2071)
  add_draft(tab, 2072)
  tab.click("Dust counter")
  add_draft(tab, 2073)
  expect read_sheet(tab).has("1. Pause the keel heater 118,920 mW 9,416 mW")
  expect back_out(tab, 1) == []
  expect back_out(tab, 2)
    == ["Back-out of the 2073 change", "1. Switch off the dust counter 123,320 mW 5,016 mW"]
}

// Carries out a section's commands from their words, as the team would.
fn obey(before: Mode, section: Section) -> Mode {
  var mode = before
  for row in section.rows {
    device = Device.all.first_where(it => row.cells[0].ends_with(" the {it.label.lower_ascii()}"))
      else panic("the command names no device")
    is_start = row.cells[0].contains("Switch on") or row.cells[0].contains("Resume")
    expect mode.is_on(device) != is_start and not row.cells[2].starts_with("−")
    mode = if is_start { mode.with_on(device) } else { mode.with_off(device) }
  }

  mode
}

test "with a change in every year, each back-out as it's written undoes its order within the power" {
  set_time_limit(2m)
  var dice = random.new(u32(each(0..10))), plan = Plan()
  for year in 2071..=2092 {
    lasting = offers(year).filter(it => it.years > 1 or year == 2092)
    plan.add(Change { year, mode: lasting[dice.below(lasting.size)].mode })
  }

  var before = Mission().present
  legs = plan_sheet(Mission(), plan).sections[1..]
  for i, change in plan.changes {
    expect obey(before, legs[i]) == change.mode
    expect legs[i].subsections.map(it => obey(change.mode, it))
      == [before].filter(mode => mode != change.mode)
    before = change.mode
  }
}

test "a reserve's mark has a sign, bold type and a taller box, on the screen and in print" {
  tab = open_two_changes(first_year: 2071, second_year: 2073)
  enter(tab, power_field, "376")
  expect read_sheet(tab).count(line => line.starts_with("Below")) == 1
  expect tab.texts(css("section:has(> .mark) > h3")) == ["2073–2086"]
  for is_printing in [false, true] {
    tab.set_printing(is_printing)
    expect tab.texts(css(".line b")) == ["Below the power reserve."]
    expect tab.count(css(".line svg")) == 1 and tab.is_visible(css(".mark svg"))
    expect tab.bounding_box(css(".mark")).height
      > tab.bounding_box(css(".mark + .line")).height + 8.0
  }
}

test "the longest sheet is printed whole, and nothing else is" {
  set_time_limit(2m)
  tab = open_plan()
  tab.resize(each(700, 1280), 500)
  tab.click("Suggest")
  command_count = steps(tab).size
  change_count = tab.count(css(".leg .step:first-child"))
  tab.click("Plan sheet")
  expect tab.count(css(".sections > section > :not(.subsection) tbody tr:has(td + td + td)"))
    == command_count
  expect tab.count(css(".subsection")) == change_count
  expect_printed_whole_and_alone(tab)
}
