// The plan sheet, which says in words all that the Plan tab shows, and gives each change a
// back-out.
import ./rules/craft { Device }
import ./rules/mission { Mission }
import ./rules/plan { Leg, Plan }
import ./rules/review { LegFigures, review }
import ./sheet { Line, Row, Section, Sheet, back_out_sections, step_headings, step_rows }
import ./wording {
  describe_commands, describe_faults, describe_figures, describe_finding, gigabits, milliwatts,
  reserve_marks, year_span,
}

pub fn plan_sheet(mission: Mission, plan: Plan) -> Sheet {
  found = review(mission, plan)
  legs =
    List.filled_by(found.legs.size, i => leg_section(found.legs[i], found.figures.get(i), plan))
  Sheet {
    title: "Petrel plan sheet, {mission.year()}",
    verdict: describe_finding(found, plan.end),
    faults: describe_faults(found),
    sections: [terms_section(mission, plan)] + legs,
  }
}

fn terms_section(mission: Mission, plan: Plan) -> Section {
  ticked = plan.terms.ticked.running().filter(device => device.role == :instrument)
  kept_on = if ticked.is_empty() { "nothing is ticked" } else { names(ticked) }
  Section {
    title: "Terms",
    lines: [:plain("On in every suggested leg: {kept_on}.")],
    headings: ["Term", "Value"],
    rows: [
      Row { cells: ["Sent so far", gigabits(mission.bits_sent())] },
      Row { cells: ["End year", "{plan.end}"] },
      Row { cells: ["Power reserve", milliwatts(plan.terms.power_reserve)] },
      Row { cells: ["Warmth reserve", "{plan.terms.warmth_reserve}°"] },
      Row { cells: ["Most changes to suggest", "{plan.terms.most_changes}"] },
    ],
  }
}

fn leg_section(leg: Leg, figures: read LegFigures?, plan: Plan) -> Section {
  var section = Section {
    title: year_span(leg.start, leg.stop),
    lines: [:plain("Running: {names(leg.mode.running())}.")],
    headings: step_headings,
    rows: [],
    note: "There are no figures or commands, because the plan is broken.",
  }

  found = figures else return section

  section.lines.push(:plain(describe_figures(found)))
  section.lines += reserve_marks(found, plan.terms).map(mark => Line.warning("{mark}."))
  section.rows = step_rows(found.order)
  section.note = describe_commands(found.order, leg.start)
  if not section.rows.is_empty() { section.lines.push(:plain(section.note)) }
  title = "Back-out of the {leg.start} change"
  section.subsections = back_out_sections(found.order, title, "the previous mode", leg.start)
  section
}

fn names(devices: [Device]) -> Text { devices.map(device => device.label).join(", ") }
