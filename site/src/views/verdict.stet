// How long the drafted mode lasts, and what gives out first.
import icons { Icon }
import ../desk
import ../rules/forecast { faults, years_it_lasts }
import ../wording { describe_fault, lifetime, years }

pub view Verdict() {
  live gain = desk.draft_lifetime - years_it_lasts(desk.mission.present, desk.year)

  <div class="verdict" class.failing={not desk.is_viable} role="status">
    <p class="eyebrow">
      if desk.is_changed { "Your draft" } else { "The present mode" }
      if desk.is_viable { " · viable through {desk.failure_year - 1}" }
    </p>
    <div class="headline">
      <h2>{lifetime(desk.draft_lifetime)}</h2>
      if desk.is_viable and @gain != 0 {
        <span class="gain" class.loss={@gain < 0}>
          "{years(@gain.abs())} {if @gain > 0 { "more" } else { "less" }} than the present mode"
        </span>
      }
    </div>
    <ul class="faults">
      for i, fault in faults(desk.draft, desk.failure_year) key i {
        <li class.cold={fault is not :power}>
          if fault is :power { <Icon name={icons.zap}/> } else { <Icon name={icons.snowflake}/> }
          <b>{desk.failure_year}</b>
          " "
          <span>{describe_fault(fault, desk.draft, desk.failure_year)}</span>
        </li>
      }
    </ul>
  </div>
}
