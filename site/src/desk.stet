// The state of the operations desk: the mission, and the mode that's being drafted for it.
import ./rules/craft { Device }
import ./rules/forecast { first_failure }
import ./rules/generator { Year, first_year }
import ./rules/mission { Mission, inherited }

pub var mission = Mission()
pub var draft = inherited

// The switch that the pointer or the focus is on, whose effect is shown before it's pressed.
pub var eyed: Device? = none

// The cutaway can show the draft as it would be in a later year.
var future_year: Year? = none

pub live year = @mission.year()
pub live shown_year: Year = max(@year, @future_year else first_year)
pub live is_changed = @draft != @mission.present
pub live failure_year = first_failure(@draft, @year)
pub live is_viable = @failure_year > @year

pub fn flip(device: Device) {
  @draft = @draft.flipped(device)
  @eyed = none
}

pub fn discard_draft() { @draft = @mission.present }

pub fn eye(device: Device?) { @eyed = device }

pub fn look_ahead_to(later: Year) { @future_year = later }
