// The plan sheet, which says in words all that the Plan tab shows, and gives each change a
// back-out.
import ./rules/craft { Device }
import ./rules/mission { Mission }
import ./rules/plan { Leg, Plan }
import ./rules/review { LegFigures, review }
import ./sheet { Line, Row, Section, Sheet }
import ./wording {
  describe_commands, describe_faults, describe_figures, describe_finding, gigabits, milliwatts,
  reserve_marks, year_span,
}

pub fn plan_sheet(mission: Mission, plan: Plan) -> Sheet {
  found = review(mission, plan)
  legs =
    List.filled_by(found.legs.size, i => leg_section(found.legs[i], found.figures.get(i), plan))
  Sheet {
    title: "Petrel plan sheet, {mission.year()}",
    file_name: "petrel-plan-{mission.year()}.txt",
    verdict: describe_finding(found, plan.end),
    is_failing: found.finding is :broken(_),
    faults: describe_faults(found),
    sections: [terms_section(mission, plan)] + legs,
  }
}

fn terms_section(mission: Mission, plan: Plan) -> Section {
  ticked = plan.terms.ticked.running().filter(device => device.role == :instrument)
  kept_on = if ticked.is_empty() { "nothing is ticked" } else { names(ticked) }
  Section {
    title: "Terms",
    lines: [:plain("On in every suggested leg: {kept_on}.")],
    headings: ["Term", "Value"],
    rows: [
      Row { cells: ["Sent so far", gigabits(mission.bits_sent())] },
      Row { cells: ["End year", "{plan.end}"] },
      Row { cells: ["Power reserve", milliwatts(plan.terms.power_reserve)] },
      Row { cells: ["Warmth reserve", "{plan.terms.warmth_reserve}°"] },
      Row { cells: ["Most changes to suggest", "{plan.terms.most_changes}"] },
    ],
  }
}

fn leg_section(leg: Leg, figures: read LegFigures?, plan: Plan) -> Section {
  title = year_span(leg.start, leg.stop)
  var lines: List<Line> = [:plain("Running: {names(leg.mode.running())}.")]
  found = figures else {
    note = "There are no figures or commands, because the plan is broken."
    return Section { title, lines, note }
  }

  lines.push(:plain(describe_figures(found)))
  lines += reserve_marks(found, plan.terms).map(mark => Line.warning("{mark}."))
  if not found.order.steps.is_empty() {
    lines.push(:plain(describe_commands(found.order, leg.start)))
  }

  back_out_title = "Back-out of the {leg.start} change"
  Section { title, lines }.with_order(found.order, leg.start, back_out_title, "the previous mode")
}

fn names(devices: [Device]) -> Text { devices.map(device => device.label).join(", ") }
