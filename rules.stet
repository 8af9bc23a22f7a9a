// What makes a plan acceptable. The search proposes dates, and these rules decide. They read the
// studio's gaps for themselves, so that a slip in the search's tables can't also be a slip here.

must only panic explicitly

import time { Date, days_between }
import ./calendar { Days, weekday_of }
import ./course { Course, Visit, count_of }
import ./obstacles { Obstacle }
import ./promises {
  are_all_spaced, can_come, fits_her_diary, has_no_long_wait, heals_in_time, is_spaced,
}
import ./studio { Gap, Studio }

// Whether every planned visit keeps every rule. Visits that were used are facts: they bind the
// planned ones, but aren't judged themselves.
pub fn is_sound(studio: Studio, course: Course, today: Date) -> Bool {
  // It refuses no plan that keeps the rules. The other claims say what one that passes rules out.
  claim result == promises.are_all_kept(studio, course, today)

  // No two treatments are closer than their minimum gap, whatever lies between them.
  claim if result { are_all_spaced(studio, course.used, course.planned) }

  // She's never treated twice in a day, or before she has recovered unless the studio allows that.
  claim if result {
    every at, visit in course.planned {
      every other in course.used + course.planned.without(at) {
        if 0
            <= days_between(other.date, visit.date)
            <= (studio.recovery_days.get(other.kind) else 0) {
          other.date != visit.date and studio.gaps.any(gap => {
            gap.from == other.kind
              and gap.to == visit.kind
              and gap.min_days <= days_between(other.date, visit.date)
          })
        }
      }
    }
  }

  // She's never planned to wait longer than a maximum gap.
  claim if result { has_no_long_wait(studio.gaps, course) }

  // No day of a treatment or its recovery is a protected day, and all come before the big day.
  claim if result {
    every visit in course.planned {
      every day: Date {
        if 0 <= days_between(visit.date, day) <= (studio.recovery_days.get(visit.kind) else 0) {
          not course.protected.any(span => span.first <= day <= span.last)
            and (course.big_day is none or course.big_day is some(big_day) and day < big_day)
        }
      }
    }
  }

  // She's never booked in the past, on a closing day, on a trip, or outside the package's validity.
  claim if result {
    every visit in course.planned {
      visit.date >= today
        and 0 <= days_between(course.bought_on, visit.date) < studio.validity_days
        and not studio.closed_weekdays.has(weekday_of(visit.date))
        and not studio.closed.any(span => span.first <= visit.date <= span.last)
        and not course.trips.any(span => span.first <= visit.date <= span.last)
    }
  }

  // A day that she missed isn't offered again, for any kind.
  claim if result {
    every visit in course.planned { not course.missed.has(visit.date) }
  }

  // No session is planned that she hasn't paid for.
  claim if result {
    every visit in course.planned {
      count_of(course.used, visit.kind) + count_of(course.planned, visit.kind)
        <= (course.sessions.get(visit.kind) else 0)
    }
  }

  course.planned.all(visit => can_book(studio, course, visit, today))
    and course.planned.all(visit => is_paid_for(course, visit.kind))
    and keeps_minimum_gaps(studio, course)
    and keeps_maximum_gaps(studio, course)
}

// Whether the calendar allows this visit, leaving the other visits aside.
pub fn can_book(studio: Studio, course: Course, visit: Visit, today: Date) -> Bool {
  calendar_obstacle(studio, course, visit, today) is none
}

// The first rule of the calendar that this visit breaks.
pub fn calendar_obstacle(studio: Studio, course: Course, visit: Visit, today: Date) -> Obstacle? {
  // The search only tries the days that pass, so refusing a good one would tell her that less fits.
  claim (result is none)
    == (heals_in_time(studio, course, visit) and can_come(studio, course, visit.date, today))

  date = visit.date
  recovery = studio.recovery(visit.kind)
  if date < today { return :in_the_past }
  if not (0 <= days_between(course.bought_on, date) < studio.validity_days) {
    return :outside_validity
  }

  if not studio.is_open(date) { return :closed }
  if course.trips.any(trip => trip.has(date)) { return :away }
  if course.missed.has(date) { return :missed }
  if course.protected.any(span => span.is_touched(date, recovery)) { return :protected_day }
  if course.big_day is some(big_day) and days_between(date, big_day) <= recovery { return :big_day }
  none
}

// Whether these visits may replace the course's plan, as far as her own diary goes.
pub fn keeps_her_diary(course: Course, planned: [Visit], today: Date) -> Bool {
  claim result == promises.is_diary_kept(course, planned, today)

  course.fixed.all(visit => planned.has(visit))
    and planned.all(visit => suits_her(course, visit, today))
}

// Whether her weekdays and notice allow this visit in the plan that replaces the course's.
pub fn suits_her(course: Course, visit: Visit, today: Date) -> Bool {
  claim result == fits_her_diary(course, visit, today)

  if course.fixed.has(visit) { return true }
  if course.weekdays is some(weekdays) and not weekdays.has(weekday_of(visit.date)) { return false }
  days_between(today, visit.date) >= course.notice_days or course.planned.has(visit)
}

// Whether she's still recovering from this past visit on a protected day, today or later. No plan
// can mend that for a used visit, but she needs to be told.
pub fn spoils_a_protected_day(studio: Studio, course: Course, visit: Visit, today: Date) -> Bool {
  claim if visit.date <= today {
    result == any day: Date {
      day >= today
        and days_between(visit.date, day) <= (studio.recovery_days.get(visit.kind) else 0)
        and (course.big_day == day or course.protected.any(span => span.first <= day <= span.last))
    }
  }

  days_to_go =
    Days.of(studio.recovery(visit.kind) - days_between(visit.date, today)) else return false
  course.protected.any(span => span.is_touched(today, days_to_go))
    or (course.big_day is some(big_day) and 0 <= days_between(today, big_day) <= days_to_go)
}

fn is_paid_for(course: Course, kind: Str) -> Bool {
  count_of(course.used, kind) + count_of(course.planned, kind) <= course.bought(kind)
}

// This also requires the planned visits to be in order, and after the used ones.
fn keeps_minimum_gaps(studio: Studio, course: Course) -> Bool {
  claim result == are_all_spaced(studio, course.used, course.planned)

  for at, later in course.planned {
    if not is_far_from_all(studio, course.used, later) { return false }
    if not is_far_from_all(studio, course.planned[..at], later) { return false }
  }

  true
}

fn is_far_from_all(studio: Studio, visits: [Visit], later: Visit) -> Bool {
  claim result == every earlier in visits { is_spaced(studio, earlier, later) }

  for earlier in visits {
    if not is_far_enough(studio, earlier, later) { return false }
  }

  true
}

fn is_far_enough(studio: Studio, earlier: Visit, later: Visit) -> Bool {
  claim result == is_spaced(studio, earlier, later)

  days = days_between(earlier.date, later.date)
  if studio.gaps.any(gap => joins(gap, earlier, later)) {
    return studio.gaps.all(gap => not joins(gap, earlier, later) or days >= gap.min_days)
  }

  days > studio.recovery(earlier.kind)
    and studio.gaps.all(gap => not joins(gap, later, earlier) or days >= gap.min_days)
}

fn keeps_maximum_gaps(studio: Studio, course: Course) -> Bool {
  claim result == has_no_long_wait(studio.gaps, course)

  visits = course.used + course.planned
  visits.all(earlier => {
    not course.starts_a_wait(earlier) or course.planned.all(later => {
      not is_too_far(studio, earlier, later) or is_either_kind_between(visits, earlier, later)
    })
  })
}

fn is_too_far(studio: Studio, earlier: Visit, later: Visit) -> Bool {
  days = days_between(earlier.date, later.date)
  studio.gaps.any(gap => gap.max_days is some(most) and days > most and joins(gap, earlier, later))
}

pub fn is_either_kind_between(visits: [Visit], earlier: Visit, later: Visit) -> Bool {
  visits.any(visit => {
    earlier.date < visit.date < later.date
      and (visit.kind == earlier.kind or visit.kind == later.kind)
  })
}

fn joins(gap: Gap, from: Visit, to: Visit) -> Bool { gap.from == from.kind and gap.to == to.kind }
