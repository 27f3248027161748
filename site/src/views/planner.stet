// The Plan tab: what the team has planned, and whether it holds.
import icons { Icon }
import ../desk
import ../rules/plan { last_end_year }
import ../rules/terms { Terms, max_power_reserve, max_warmth_reserve }
import ../wording { describe_faults, describe_finding }
import ./device_icons { HeaterKey }
import ./documents
import ./next_step { NextStepButton }
import ./number_field { NumberField }
import ./planned_leg { PlannedLeg }
import ./suggester { Suggester }

pub view Planner() {
  var unentered_end: Text? = none
  live is_end_unentered = @unentered_end is some(typed) and typed != "{desk.plan.end}"
  live found = desk.plan_review
  live can_add = desk.shown_year <= desk.plan.end

  <div class="planner">
    <div class="fields">
      <NumberField
        label="End year"
        number={desk.plan.end}
        low={desk.year}
        high={last_end_year}
        unentered={edit @unentered_end}
        on.enter={desk.set_end_year(value)}
      />
      <NumberField
        label="Power reserve (mW)"
        number={desk.terms.power_reserve}
        low={0}
        high={max_power_reserve}
        on.enter={desk.set_terms(Terms { ..desk.terms, power_reserve: value })}
      />
      <NumberField
        label="Warmth reserve (°)"
        number={desk.terms.warmth_reserve}
        low={0}
        high={max_warmth_reserve}
        on.enter={desk.set_terms(Terms { ..desk.terms, warmth_reserve: value })}
      />
    </div>
    <Suggester/>
    <div class="adding">
      <button disabled={not @can_add} on.click={desk.add_to_plan()}>
        <Icon name={icons.plus}/>
        "Add to plan"
      </button>
      <p>
        if @can_add {
          "Enters the draft for {desk.shown_year}, the slider's year."
        } else {
          "The slider is at {desk.shown_year}, after the plan's end."
        }
      </p>
    </div>
    <div class="following">
      <NextStepButton is_end_unentered={@is_end_unentered}/>
      <button on.click={documents.open(:plan_sheet)}><Icon name={icons.file_text}/>"Plan sheet"</button>
    </div>
    <div class="upshot" class.broken={@found.finding is :broken(_)} role="status">
      <h3>{describe_finding(@found, desk.plan.end)}</h3>
      for i, fault in describe_faults(@found) key i { <p>{fault}</p> }
    </div>
    // The list takes the focus when a change is removed.
    <ol class="legs" aria-label="Legs" tabindex="-1">
      for i, leg in @found.legs { <PlannedLeg leg={leg} figures={@found.figures.get(i)}/> }
    </ol>
    <HeaterKey/>
  </div>
}
