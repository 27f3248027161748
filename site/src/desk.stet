// The state of the operations desk: the mission, and the mode that's being drafted for it.
import ./rules/craft { Device }
import ./rules/forecast { first_failure }
import ./rules/mission { Mission, inherited }

pub var mission = Mission()
pub var draft = inherited

// The switch that the pointer or the focus is on, whose effect is shown before it's pressed.
pub var eyed: Device? = none

pub live year = @mission.year()
pub live is_changed = @draft != @mission.present
pub live failure_year = first_failure(@draft, @year)
pub live is_viable = @failure_year > @year

pub fn flip(device: Device) {
  @draft = @draft.flipped(device)
  @eyed = none
}

pub fn discard_draft() { @draft = @mission.present }

pub fn eye(device: Device?) { @eyed = device }
