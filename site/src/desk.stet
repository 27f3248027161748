// The state of the operations desk: the mission, and the mode that's being drafted for it.
import ./rules/craft { Device }
import ./rules/mission { Mission, inherited }

pub var mission = Mission()
pub var draft = inherited

pub live year = @mission.year()

pub fn flip(device: Device) { @draft = @draft.flipped(device) }
