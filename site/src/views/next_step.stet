// The button that follows the plan, and the words that say what a press will do.
import icons { Icon }
import ../desk
import ../rules/following { foresee_step }
import ../wording { describe_next_step }

// A press does what the words said as it began, or else nothing. They can change before it ends,
// when another tab changes the plan or the press itself enters the end year.
// `is_end_unentered` is a parameter so that a press finds it as it was last drawn.
pub view NextStepButton(is_end_unentered: Bool) {
  live words = if is_end_unentered {
    "The end year hasn't been entered. Press to enter it."
  } else {
    describe_next_step(foresee_step(desk.mission, desk.plan, desk.plan_review), desk.year)
  }

  // There's no promise if the press began while the button was disabled.
  var promise: Text? = none

  fn begin_press() { @promise = @words }

  fn finish_press() {
    is_as_promised = @promise.take() == @words
    if is_end_unentered { enter_end_year() } else if is_as_promised { desk.follow_plan() }
  }

  // A field enters its text as the focus leaves it.
  fn enter_end_year() { Window.focus("next-step") }

  // A pointer's press begins at mousedown, which is the last event before the focus moves. A click
  // with no pointer or key, as by voice, begins and ends at once.
  <button
    id="next-step"
    disabled={not desk.can_follow and not is_end_unentered}
    aria-describedby="next-step-words"
    on.mousedown={begin_press()}
    on.keydown={if not event.repeat { begin_press() }}
    on.click={
      if event.click_count == 0 and @promise is none { begin_press() }
      finish_press()
    }
  >
    <Icon name={icons.step_forward}/>
    "Next step"
  </button>
  <p id="next-step-words">{@words}</p>
}
