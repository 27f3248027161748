// The state of the operations desk: the mission, the mode that's being drafted, and the plan.
import json { Json }
import storage
import extra/undo
import widgets/toasts
import ./rules/craft { Device }
import ./rules/following { has_next_step, take_step }
import ./rules/forecast { first_failure }
import ./rules/generator { Year, first_year }
import ./rules/mission { Mission, inherited }
import ./rules/mode { Mode }
import ./rules/plan { Change, EndYear, Plan }
import ./rules/review { review }
import ./rules/suggestion { Suggestion, suggest }
import ./rules/switching { Obstacle, Order }
import ./rules/terms { Terms }
import ./rules/tradeoffs { last_possible_year }
import ./wording { describe_dropped }

const step_time = 900ms

// What's saved, and what Undo goes back through. A save that breaks a rule of its own or of its
// parts isn't read.
data Saved { mission: Mission = Mission(), draft: Mode = inherited, plan: Plan = Plan() }
  where plan.is_from(mission.year())

Saved is Json { is_saved = true }

live slot = storage.slot("petrel", Saved {}, on.outside_change: adopt_other_tab())
var history = undo.History<Saved>.new()

// The switch that the pointer or the focus is on.
var eyed: Device? = none

// The cutaway can show the draft as it would be in a later year, until the present one changes.
var future_year: Year? = none

// The commands that were just sent. The mission takes the new mode at once, and this only replays
// them on the screen, so an interruption can't leave the probe halfway.
pub data Replay { order: Order, steps_done: Size }
pub var replay: Replay? = none

pub live mission = @slot.value.mission
pub live draft = @slot.value.draft
pub live plan = @slot.value.plan
pub live terms = @plan.terms
pub live can_undo = @history.can_undo()
pub live can_redo = @history.can_redo()
pub live is_fresh = @slot.value == Saved {}
pub live is_save_unreadable = @slot.is_unreadable
pub live year = @mission.year()
pub live shown_year: Year = max(@year, @future_year else first_year)
pub live is_changed = @draft != @mission.present
pub live failure_year = first_failure(@draft, @year)
pub live draft_lifetime = @failure_year - @year
pub live is_viable = @draft_lifetime > 0
pub live is_last_year = @year == last_possible_year
pub live plan_review = review(@mission, @plan)
pub live can_follow = has_next_step(@mission, @plan, @plan_review)
pub live is_replaying = play_replay.running

// The positions of the switches in the cutaway.
pub live switches = @replay.map(it => it.order.mode_after(it.steps_done)) else @draft

// A preview shows what a switch would do before it's pressed. It's withheld while an order plays,
// since the switches don't show the draft then.
pub type Preview = idle | withheld | of(Device)

pub live preview: Preview = match @eyed {
  none => :idle
  some(_) if @is_replaying => :withheld
  some(device) => :of(device)
}

pub type Route = open(Order) | blocked(Obstacle)

pub live route = route_to(@mission, @draft)

fn route_to(flight: Mission, mode: Mode) -> Route {
  :open(flight.order_to(mode) catch obstacle { return :blocked(obstacle) })
}

pub fn set_draft(mode: Mode) { save_step(Saved { ..@slot.value, draft: mode }) }

// A press moves a switch from where it's shown, which during a replay may not be where it ends up.
pub fn draft_if_pressed(device: Device) -> Mode {
  if @switches.is_on(device) { @draft.with_off(device) } else { @draft.with_on(device) }
}

pub fn press(device: Device) { set_draft(draft_if_pressed(device)) }

pub fn discard_draft() { set_draft(@mission.present) }

pub fn eye(device: Device?) { @eyed = device }

pub fn look_ahead_to(later: Year) { @future_year = later }

pub fn send_draft() {
  var switched = @mission

  // The button is disabled for a draft that the mission would refuse.
  order = switched.switch_to(@draft) catch _ { return }
  save_step(Saved { ..@slot.value, mission: switched })
  show_sent(order)
}

pub fn follow_plan() {
  if not @can_follow { return }
  done = take_step(@mission, @plan) catch _ { panic("a plan that holds is never refused") }
  save_step(Saved { mission: done.mission, draft: done.mission.present, plan: done.plan })
  if done.order is some(order) { show_sent(order) }
}

fn show_sent(order: Order) {
  @future_year = none

  // A planned change may be to the mode that's already running.
  if order.steps.is_empty() { return }
  @replay = Replay { order, steps_done: 0 }
  play_replay(order.steps.size)
}

pub fn fly_to(later: Year) {
  var flown = copy @mission
  flown.fly_to(later)
  save_with_years(flown, @plan.end)
}

// The button is disabled for a year after the plan's end.
pub fn add_to_plan() {
  var changed = copy @plan
  changed.add(Change { year: @shown_year, mode: @draft })
  save_plan(changed)
}

pub fn remove_change(change_year: Year) {
  var changed = copy @plan
  changed.remove(change_year)
  save_plan(changed)
}

// The slider goes to its year, so that Add to plan would replace it.
pub fn open_change(change: Change) {
  set_draft(change.mode)
  @future_year = change.year
}

pub fn set_end_year(end: EndYear) { save_with_years(@mission, end) }

pub fn set_terms(asked: Terms) {
  var changed = copy @plan
  changed.terms = asked
  save_plan(changed)
}

pub fn suggest_plan() -> Suggestion {
  suggestion = suggest(@mission, @plan)
  if suggestion is :found(suggested) { save_plan(suggested) }
  suggestion
}

fn save_plan(changed: Plan) { save_step(Saved { ..@slot.value, plan: changed }) }

// The plan runs from the flight's present year to this end, and loses any change outside those.
fn save_with_years(flight: Mission, end: EndYear) {
  var changed = copy @plan
  dropped = changed.set_years(flight.year(), end)
  save_step(Saved { ..@slot.value, mission: flight, plan: changed })
  if not dropped.is_empty() { toasts.show(describe_dropped(dropped), kind: :warning) }
}

pub fn start_over() {
  save_step(Saved {})
  @future_year = none
}

pub fn undo_change() {
  var restored = copy @slot.value
  if @history.undo(edit restored) { save(restored) }
}

pub fn redo_change() {
  var restored = copy @slot.value
  if @history.redo(edit restored) { save(restored) }
}

fn save_step(changed: Saved) {
  if changed != @slot.value { @history.record(@slot.value) }
  save(changed)
}

fn save(changed: Saved) {
  end_replay()
  @eyed = none
  if changed.mission.year() != @year { @future_year = none }
  @slot.set(changed)
}

// Undo would otherwise erase what the other tab did.
fn adopt_other_tab() {
  end_replay()
  @future_year = none
  @history.clear()
}

action play_replay(step_count: Size) {
  restart if running

  for done in 1..=step_count {
    await sleep(step_time)
    if edit @replay is some(playing) { playing.steps_done = done }
  }
}

fn end_replay() {
  play_replay.stop()
  @replay = none
}
