// The state of the operations desk: the mission, and the mode that's being drafted for it.
import ./rules/craft { Device }
import ./rules/forecast { first_failure }
import ./rules/generator { Year, first_year }
import ./rules/mission { Mission, inherited }
import ./rules/mode { Mode }
import ./rules/switching { Obstacle, Order }
import ./rules/tradeoffs { last_possible_year }

const step_time = 900ms

pub var mission = Mission()
pub var draft = inherited

// The switch that the pointer or the focus is on, whose effect is shown before it's pressed.
pub var eyed: Device? = none

// The cutaway can show the draft as it would be in a later year.
var future_year: Year? = none

// The commands that were just sent. The mission takes the new mode at once, and this only replays
// them on the screen, so an interruption can't leave the probe halfway.
pub data Replay { order: Order, steps_done: Size }
pub var replay: Replay? = none

pub live year = @mission.year()
pub live shown_year: Year = max(@year, @future_year else first_year)
pub live is_changed = @draft != @mission.present
pub live failure_year = first_failure(@draft, @year)
pub live is_viable = @failure_year > @year
pub live is_last_year = @year == last_possible_year
pub live is_replaying = play_replay.running

// The positions of the switches in the cutaway.
pub live switches = @replay.map(it => it.order.mode_after(it.steps_done)) else @draft

pub type Route = open(Order) | blocked(Obstacle)

pub live route = route_to(@mission, @draft)

fn route_to(flight: Mission, mode: Mode) -> Route {
  :open(flight.order_to(mode) catch obstacle { return :blocked(obstacle) })
}

pub fn set_draft(mode: Mode) {
  end_replay()
  @draft = mode
  @eyed = none
}

// A press moves a switch from where it's shown, which during a replay may not be where it ends up.
pub fn draft_if_pressed(device: Device) -> Mode {
  if @switches.is_on(device) { @draft.with_off(device) } else { @draft.with_on(device) }
}

pub fn press(device: Device) { set_draft(draft_if_pressed(device)) }

pub fn discard_draft() { set_draft(@mission.present) }

pub fn eye(device: Device?) { @eyed = device }

pub fn look_ahead_to(later: Year) { @future_year = later }

pub fn send_draft() {
  order = @mission.switch_to(@draft) catch _ { return }
  @future_year = none
  @replay = Replay { order, steps_done: 0 }
  play_replay(order.steps.size)
}

pub fn fly_to(later: Year) {
  end_replay()
  @mission.fly_to(later)
  @future_year = none
}

action play_replay(step_count: Size) {
  restart if running

  for done in 1..=step_count {
    await sleep(step_time)
    if edit @replay is some(playing) { playing.steps_done = done }
  }
}

fn end_replay() {
  play_replay.stop()
  @replay = none
}
