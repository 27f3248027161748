// One leg of the plan. It has no figures if it fails, or comes after one that does.
import ../desk
import ../rules/plan { Leg }
import ../rules/review { LegFigures }
import ../wording {
  describe_commands, describe_figures, milliwatts, numbered_step, reserve_marks, year_span,
}
import ./device_icons { DeviceIcons }

pub view PlannedLeg(leg: Leg, figures: LegFigures?) {
  live change = desk.plan.changes.first_where(it => it.year == leg.start)

  <li class="leg">
    <header>
      <h4>{year_span(leg.start, leg.stop)}</h4>
      if @change is some(change) {
        <button
          class="ghost small"
          aria-label="Open as draft: the {change.year} change"
          on.click={desk.open_change(change)}
        >
          "Open as draft"
        </button>
        <button
          class="ghost small"
          aria-label="Remove the {change.year} change"
          on.click={desk.remove_change(change.year)}
        >
          "Remove"
        </button>
      } else {
        <span class="note">"The present mode"</span>
      }
    </header>
    <DeviceIcons mode={leg.mode} is_tab_stop={true}/>
    if figures is some(found) {
      <p class="spare">{describe_figures(found)}</p>
      for mark in reserve_marks(found, desk.terms) { <p class="badge warning">{mark}</p> }
      if @change is not none {
        <p class="note">{describe_commands(found.order, leg.start)}</p>
        <ol>
          for i, step in found.order.steps key i {
            <li class="step">
              <span>{numbered_step(found.order, i)}</span>
              " "
              <span class="demand">{milliwatts(step.demand())}</span>
            </li>
          }
        </ol>
      }
    }
  </li>
}
