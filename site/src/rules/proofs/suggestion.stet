// Why no plan that fits sends more than the suggested one.
part of suggestion

// Says that there's a course, which sends more than these bits, or as many in no more changes.
spec fn is_no_worse(found: Course?, bits: Int, change_count: Int) -> Bool {
  found is some(course)
    and (course.bits > bits or (course.bits == bits and course.changes.size <= change_count))
}

// Says that these changes lead from the first year to the end, each to a mode that lasts its leg.
spec fn is_course(changes: [Change], first: Int, end: EndYear, terms: Terms) -> Bool {
  are_in_order(changes, end)
    and stop_year(changes, 0, end) == first
    and every i, change in changes { terms.are_kept(change.mode, stop_year(changes, i + 1, end)) }
}

spec fn is_best(found: Course?, first: Int, end: EndYear, most: Int, terms: Terms) -> Bool {
  (if found is some(course) {
    is_course(course.changes, first, end, terms)
      and course.changes.size <= most
      and course.bits == bits_planned(course.changes, end)
  })
    and every other: List<Change> {
      if is_course(other, first, end, terms) and other.size <= most {
        is_no_worse(found, bits_planned(other, end), other.size)
      }
    }
}

spec fn are_best(onward: [Course?], end: EndYear, most: Int, terms: Terms) -> Bool {
  onward.size == year_count
    and every age, found in onward { is_best(found, first_year + age, end, most, terms) }
}

spec fn is_best_leg(found: Course?, first: EndYear, last: EndYear, terms: Terms) -> Bool {
  (if found is some(leg) {
    leg.changes.size == 1
      and leg.changes[0].year == first
      and terms.are_kept(leg.changes[0].mode, last)
      and leg.bits == bits_between(leg.changes[0].mode, first, last)
  })
    and every mode: Mode {
      if terms.are_kept(mode, last) {
        found is some(leg) and leg.bits >= bits_between(mode, first, last)
      }
    }
}

spec fn are_best_legs(legs: [Course?], first: EndYear, end: EndYear, terms: Terms) -> Bool {
  legs.size == year_count and every age, found in legs {
    if first < first_year + age <= end {
      is_best_leg(found, first, first_year + age, terms)
    } else {
      found is none
    }
  }
}

spec fn is_stay(found: Course?, mission: Mission, last: EndYear, terms: Terms) -> Bool {
  if mission.year() < last and terms.are_kept(mission.present, last) {
    found is some(leg)
      and leg.changes.is_empty()
      and leg.bits == bits_between(mission.present, mission.year(), last)
  } else {
    found is none
  }
}

spec fn is_pair(course: Course, leg: Course?, rest: Course?) -> Bool {
  leg is some(a)
    and rest is some(b)
    and course.changes == a.changes + b.changes
    and course.bits == a.bits + b.bits
}

// Only the first `count` years have been looked at.
spec fn is_best_pair(found: Course?, legs: [Course?], onward: [Course?], count: Int) -> Bool {
  count <= legs.size
    and count <= onward.size
    and (if found is some(course) {
      any age in 0..count { is_pair(course, legs[age], onward[age]) }
    })
    and every age in 0..count {
      if legs[age] is some(leg) and onward[age] is some(rest) {
        is_no_worse(found, leg.bits + rest.bits, leg.changes.size + rest.changes.size)
      }
    }
}

spec fn bits_from_now(mission: Mission, changes: [Change], end: EndYear) -> Int {
  bits_between(mission.present, mission.year(), stop_year(changes, 0, end))
    + bits_planned(changes, end)
}

spec fn is_best_plan(found: Course?, mission: Mission, end: EndYear, terms: Terms) -> Bool {
  (if found is some(course) {
    fits(mission, course.changes, end, terms)
      and course.bits == bits_from_now(mission, course.changes, end)
  })
    and every other: List<Change> {
      if fits(mission, other, end, terms) {
        is_no_worse(found, bits_from_now(mission, other, end), other.size)
      }
    }
}

spec fn is_latest_end(latest: EndYear?, mission: Mission, terms: Terms) -> Bool {
  (if latest is some(end) {
    any changes: List<Change> { fits(mission, changes, end, terms) }
  })
    and every end: EndYear {
      every changes: List<Change> {
        if fits(mission, changes, end, terms) { latest is some(year) and end <= year }
      }
    }
}

// Any course is a leg and then a course with one change fewer, and neither part can beat the best.
proof fn one_more_change(
  found: Course?,
  legs: [Course?],
  onward: [Course?],
  first: EndYear,
  end: EndYear,
  most: Size,
  terms: Terms,
) {
  require first != end
    and are_best_legs(legs, first, end, terms)
    and are_best(onward, end, most, terms)
  require is_best_pair(found, legs, onward, year_count)
  claim is_best(found, first, end, most + 1, terms)

  prove every other: List<Change> {
    if is_course(other, first, end, terms) and other.size <= most + 1 {
      is_no_worse(found, bits_planned(other, end), other.size)
    }
  } by {
    next = stop_year(other, 1, end)
    prove is_no_worse(onward[next - first_year], bits_planned(other[1..], end), other.size - 1)
  }
}

// It's enough to look at the last year of each leg.
proof fn fits_at_each_stop(mission: Mission, changes: [Change], end: EndYear, terms: Terms) {
  spec first = stop_year(changes, 0, end)
  claim fits(mission, changes, end, terms)
    == (changes.size <= terms.most_changes
      and mission.year() <= first
      and is_course(changes, first, end, terms)
      and (is_changed_in(changes, mission.year()) or terms.are_kept(mission.present, first)))

  prove every mode: Mode {
    every earlier: Year {
      every later: Year {
        if earlier <= later and terms.are_kept(mode, later) { terms.are_kept(mode, earlier) }
      }
    }
  } by {
    kept_in_earlier_years(terms, mode, earlier, later)
  }
}

// A plan either changes the mode at once, or stays in it until some later year.
proof fn best_from_the_present(
  found: Course?,
  changing_later: Course?,
  staying: [Course?],
  onward: [Course?],
  mission: Mission,
  end: EndYear,
  terms: Terms,
) {
  require mission.year() < end and are_best(onward, end, terms.most_changes, terms)
  require staying.size == year_count
    and every age, leg in staying { is_stay(leg, mission, first_year + age, terms) }
  require is_best_pair(changing_later, staying, onward, year_count)
  require found == better(changing_later, onward[mission.year() - first_year])
  claim is_best_plan(found, mission, end, terms)

  if found is some(course) { fits_at_each_stop(mission, course.changes, end, terms) }
  prove every other: List<Change> {
    if fits(mission, other, end, terms) {
      is_no_worse(found, bits_from_now(mission, other, end), other.size)
    }
  } by {
    fits_at_each_stop(mission, other, end, terms)
  }
}

proof fn longest_lasts_latest(mission: Mission, terms: Terms, longest: Choice) {
  require longest.last <= last_end_year
    and (terms.most_changes > 0 or longest.mode == mission.present)
  require every year: EndYear { year > longest.last or terms.are_kept(longest.mode, year) }
  require every mode: Mode {
    every year: EndYear {
      if terms.are_kept(mode, year) and (terms.most_changes > 0 or mode == mission.present) {
        year <= longest.last
      }
    }
  }

  claim is_latest_end(
    if longest.last < mission.year() { none } else { longest.last },
    mission,
    terms,
  )

  if longest.last >= mission.year() {
    changes: List<Change> = if terms.most_changes == 0 {
      []
    } else {
      [Change { year: mission.year(), mode: longest.mode }]
    }

    prove fits(mission, changes, longest.last, terms)
  }

  prove every end: EndYear {
    every changes: List<Change> {
      if fits(mission, changes, end, terms) { end <= longest.last }
    }
  } by {
    prove terms.are_kept(changes.last()?.mode else mission.present, end)
  }
}
