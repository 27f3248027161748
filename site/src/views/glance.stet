// On a narrow screen the verdict is below the cutaway, so this keeps its gist in sight meanwhile.
import ../desk
import ../rules/downlink { sent }
import ../rules/generator { available_power }
import ../wording { bit_rate, lifetime, watts }

pub view Glance() {
  <p class="glance" aria-hidden="true">
    <b class.failing={not desk.is_viable}>{lifetime(desk.draft_lifetime)}</b>
    <span class="power">"{watts(desk.draft.load())} of {watts(available_power(desk.year))}"</span>
    <span class="data">{bit_rate(sent(desk.draft, desk.year))}</span>
  </p>
}
