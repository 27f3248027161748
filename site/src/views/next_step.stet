// The button that follows the plan, and the words that say what a press will do.
import icons { Icon }
import ../desk
import ../rules/following { preview_step }
import ../wording { describe_preview }

pub view NextStep(is_end_unentered: Bool) {
  live words = if is_end_unentered {
    "The end year hasn't been entered. Press to enter it."
  } else {
    describe_preview(preview_step(desk.mission, desk.plan, desk.plan_review), desk.year)
  }

  // The plan can change between the start of a press and its click. A field is entered as the press
  // takes the focus from it, which is after on.mousedown, but before on.pointerdown.
  var words_at_press: Text? = none

  fn finish_press(is_by_pointer: Bool) {
    // A disabled button doesn't hear a press begin, and a click by voice has no beginning.
    is_as_said = @words_at_press.take().map(said => said == @words) else (not is_by_pointer)
    if is_end_unentered {
      // Not every click takes the focus from the field by itself.
      Window.focus("next-step")
    } else if is_as_said {
      desk.follow_plan()
    }
  }

  <button
    id="next-step"
    disabled={not desk.can_follow and not is_end_unentered}
    aria-describedby="step-preview"
    on.mousedown={@words_at_press = @words}
    on.keydown={if not event.repeat { @words_at_press = @words }}
    on.click={finish_press(event.click_count > 0)}
  >
    <Icon name={icons.step_forward}/>
    "Next step"
  </button>
  <p id="step-preview">{@words}</p>
}
