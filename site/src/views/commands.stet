// The buttons that act on the probe, and a line that says what to do next.
import icons { Icon }
import ../desk
import ../rules/generator { Year }
import ../wording { command_count, describe_obstacle }

pub view Commands(on.send, on.fly: Year) {
  live last_good_year = desk.mission.last_good_year()
  live can_send = desk.is_changed and desk.is_viable and desk.route is :open(_)
  live can_fly = not desk.is_changed and not desk.is_replaying and @last_good_year > desk.year

  <div class="commands">
    <div class="buttons">
      <button class.primary={@can_send} disabled={not @can_send} on.click={on.send()}>
        <Icon name={icons.satellite_dish}/>
        "Send to probe"
      </button>
      <button class="ghost" disabled={not desk.is_changed} on.click={desk.discard_draft()}>
        "Discard"
      </button>
      <button class="end" disabled={not @can_fly} on.click={on.fly(desk.year + 1)}>
        "Fly a year"
      </button>
      <button class.primary={@can_fly} disabled={not @can_fly} on.click={on.fly(@last_good_year)}>
        if @can_fly { "Fly to {@last_good_year}" } else { "Fly on" }
      </button>
    </div>
    <p class="advice">{advice(@last_good_year)}</p>
  </div>
}

fn advice(last_good_year: Int) -> Text {
  if desk.is_replaying { return "The probe is switching…" }
  if not desk.is_changed {
    if desk.is_last_year {
      return "No mode can last another year. This is where the flight ends."
    }

    if last_good_year > desk.year {
      return "Fly on in this mode, or press the switches to draft another."
    }

    return "This is the mode's last good year. Draft one that lasts longer, or see Trade-offs."
  }

  if not desk.is_viable { return "A mode that isn't viable can't be sent." }
  match desk.route {
    :open(order) =>
      "It takes {command_count(order.steps.size)}. Send or discard the draft to fly on."
    :blocked(obstacle) => describe_obstacle(obstacle)
  }
}
