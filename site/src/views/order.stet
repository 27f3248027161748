// The order of switching from the present mode to the draft, or the one that was just sent.
import ../desk
import ../rules/switching { Order, Step }
import ../wording { describe_obstacle, describe_step, milliwatts }
import ./device_icons { DeviceIcon }

pub view SwitchingOrder() {
  if desk.replay is some(replay) {
    <Steps order={replay.order} steps_done={replay.steps_done}/>
  } else if not desk.is_changed {
    <p class="empty">
      "There's nothing to switch yet. Change something in the cutaway, and the commands appear here."
    </p>
  } else {
    match desk.route {
      :open(order) => <Steps order={order} steps_done={0}/>
      :blocked(obstacle) => <p class="empty">{describe_obstacle(obstacle)}</p>
    }
  }
}

view Steps(order: Order, steps_done: Size) {
  <p class="budget">
    "The generator gives " <b>{milliwatts(order.available)}</b> ", and the probe starts at "
    <b>{milliwatts(order.start.load())}</b> "."
  </p>
  <ol class="steps">
    for i, step in order.steps key i {
      <li class.done={i < steps_done} class.next={desk.is_replaying and i == steps_done}>
        <span class="count" aria-hidden="true">
          if i < steps_done { "✓" } else { "{i + 1}" }
        </span>
        <span class="command"><DeviceIcon device={step.device}/>{describe_step(order, i)}</span>
        <span class="demand">{milliwatts(step.demand())}</span>
        <DemandBar step={step} available={order.available}/>
        <span class="spare">"{milliwatts(order.available - step.demand())} spare"</span>
      </li>
    }
  </ol>
  <p class="note">
    "A full bar is all the power there is. Amber is the surge as a device starts. "
    "The steps are seconds apart, which is too brief for a bay to cool."
  </p>
}

view DemandBar(step: Step, available: Int) {
  steady = step.after.load()

  <svg class="bar" viewBox="0 0 {available / 100} 10" preserveAspectRatio="none" aria-hidden="true">
    <rect class="steady" width={steady / 100} height="10"/>
    <rect class="surge" x={steady / 100} width={(step.demand() - steady) / 100} height="10"/>
  </svg>
}
