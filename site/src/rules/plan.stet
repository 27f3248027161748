// A plan for the rest of the mission: when it ends, and the changes of mode on the way.
import json { Json }
import ./generator { Year, first_year }
import ./mission { Mission }
import ./mode { Mode }
import ./terms { Terms }

// The latest that a plan may end. It's part of the saved format, so it's written out, where
// `last_possible_year` would move with the probe's figures. plan.tests sees that the two agree.
pub const last_end_year = 2092

pub type EndYear = Int where first_year <= it <= last_end_year

pub data Change { key year: Year, mode: Mode }
pub Change is Json

pub type Plan {
  pub readonly end: EndYear = last_end_year,
  pub readonly changes: List<Change> = [],
  pub terms: Terms = Terms {},
}
  // The changes are in order, a year has at most one, and none comes after the end.
  // allow(slow-guard): there are few years, so a long list soon has a pair that's out of order.
  claim every later in 0..@changes.size {
    every earlier in 0..later { @changes[earlier].year < @changes[later].year }
  }
  claim every change in @changes { change.year <= @end }

pub Plan is Json

pub fn Plan.new() -> Plan { Plan {} }

// Says that none of the plan is in the past.
pub fn Plan.is_from(self, present: Year) -> Bool {
  present <= @end and @changes.all(change => change.year >= present)
}

// It replaces any change in the same year.
pub fn Plan.add(edit self, added: Change) {
  require added.year <= @end
  claim identical(self, Plan { ..old self, changes: @changes })
  claim every change: Change {
    @changes.has(change)
      == (change == added or (change.year != added.year and old @changes.has(change)))
  }

  @changes = @changes.filter(change => change.year < added.year)
    + [added]
    + @changes.filter(change => change.year > added.year)
}

pub fn Plan.remove(edit self, year: Year) {
  claim identical(self, Plan { ..old self, changes: @changes })
  claim every change: Change {
    @changes.has(change) == (change.year != year and old @changes.has(change))
  }

  @changes.retain(change => change.year != year)
}

pub spec fn are_in_order(changes: [Change], end: Year) -> Bool {
  every later, change in changes {
    change.year <= end and every earlier in 0..later { changes[earlier].year < change.year }
  }
}

pub fn Plan.with_changes(self, changes: List<Change>) -> Plan {
  proved require are_in_order(changes, @end)
  claim result.changes == changes and result.end == @end and result.terms == @terms

  Plan { ..self, changes }
}

// Gives the plan these years, and returns the changes that fall outside them, which it drops.
pub fn Plan.set_years(edit self, present: Year, end: EndYear) -> List<Change> {
  claim @end == max(present, end) and @is_from(present) and @terms == old @terms
  claim every change: Change {
    @changes.has(change) == (present <= change.year <= @end and old @changes.has(change))
      and result.has(change) == (old @changes.has(change) and not @changes.has(change))
  }

  last = max(present, end)
  dropped = @changes.filter(change => not (present <= change.year <= last))
  @changes.retain(change => present <= change.year <= last)
  @end = last
  dropped
}

// Returns the year of a change, or the end year if there are no more.
pub fn stop_year(changes: [Change], index: Size, end: Year) -> Year {
  if index < changes.size { changes[index].year } else { end }
}

pub fn is_changed_in(changes: [Change], year: Year) -> Bool { changes.first()?.year == year }

// A mode's part in a plan. It stops in the year of the next leg's start, or in the end year. The
// mode has to be viable in that year too, but the year's data isn't this leg's.
pub data Leg { key start: Year, stop: Year, mode: Mode }

pub fn Plan.legs(self, mission: Mission) -> List<Leg> {
  require @is_from(mission.year())

  // There's a leg for each change, after one for the present mode unless that's changed this year.
  spec extra = if is_changed_in(@changes, mission.year()) { 0 } else { 1 }
  claim result.size == @changes.size + extra
  claim if extra == 1 { result[0].mode == mission.present }
  claim every i, change in @changes {
    result[i + extra].start == change.year and result[i + extra].mode == change.mode
  }

  // They run from the present to the end year, with no gap.
  claim result[0].start == mission.year() and result[result.size - 1].stop == @end
  claim every i in 1..result.size { result[i].start == result[i - 1].stop }
  claim every leg in result { leg.start <= leg.stop }

  planned = List.filled_by(@changes.size, i => {
    Leg { start: @changes[i].year, stop: stop_year(@changes, i + 1, @end), mode: @changes[i].mode }
  })

  if is_changed_in(@changes, mission.year()) { return planned }
  [Leg { start: mission.year(), stop: stop_year(@changes, 0, @end), mode: mission.present }]
    + planned
}
