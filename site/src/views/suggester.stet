// What the team asks of a suggestion, and the button that makes one.
import icons { Icon }
import ../desk
import ../rules/craft { Device, devices_with_role }
import ../rules/mission { Mission }
import ../rules/plan { Plan }
import ../rules/terms { Terms, max_changes }
import ../wording { describe_suggestion }
import ./number_field { NumberField }

// What Suggest said is only true of the flight and the plan that it left.
data Remark { text: Text, mission: Mission, plan: Plan }

pub view Suggester() {
  var remark: Remark? = none

  fn suggest() {
    text = describe_suggestion(desk.suggest_plan())
    @remark = Remark { text, mission: desk.mission, plan: desk.plan }
  }

  <div class="suggester">
    <fieldset>
      <legend>"On in every suggested leg"</legend>
      for device in devices_with_role(:instrument) {
        <label>
          <input
            type="checkbox"
            aria-label="{device.label} in every leg"
            checked={desk.terms.ticked.is_on(device)}
            on.change={tick(device, checked)}
          />
          {device.label}
        </label>
      }
    </fieldset>
    <div class="asking">
      <NumberField
        label="Most changes"
        number={desk.terms.most_changes}
        low={0}
        high={max_changes}
        on.enter={desk.set_terms(Terms { ..desk.terms, most_changes: value })}
      />
      <button on.click={suggest()}><Icon name={icons.lightbulb}/>"Suggest"</button>
      <p class="remark" role="status">
        if @remark is some(said) and said.mission == desk.mission and said.plan == desk.plan {
          {said.text}
        }
      </p>
    </div>
  </div>
}

fn tick(device: Device, is_ticked: Bool) {
  before = desk.terms.ticked
  ticked = if is_ticked { before.with_on(device) } else { before.with_off(device) }
  desk.set_terms(Terms { ..desk.terms, ticked })
}
