// The rules of NOTES.md, in the terms that claims use. None of this runs. It mustn't call the code
// that it judges, or one slip would change both.

import time { Date, days_between }
import ./breaches { Breach }
import ./course { Course, Visit }
import ./studio { Gap, Studio }

pub spec fn are_all_kept(studio: Studio, course: Course, today: Date) -> Bool {
  are_all_spaced(studio, course.used, course.planned)
    and has_no_long_wait(studio.gaps, course)
    and every visit in course.planned {
      heals_in_time(studio, course, visit)
        and can_come(studio, course, visit.date, today)
        and is_covered(course, visit.kind)
    }
}

// Rule 1. Each planned visit is far enough from every used one, and from every earlier planned one.
pub spec fn are_all_spaced(studio: Studio, used: [Visit], planned: [Visit]) -> Bool {
  every at, later in planned {
    (every earlier in used { is_spaced(studio, earlier, later) })
      and every earlier in planned[..at] { is_spaced(studio, earlier, later) }
  }
}

pub spec fn is_spaced(studio: Studio, earlier: Visit, later: Visit) -> Bool {
  may_follow_after(studio, earlier, later, days_between(earlier.date, later.date))
}

// Whether this many days would be enough between visits of these kinds.
pub spec fn may_follow_after(studio: Studio, earlier: Visit, later: Visit, days: Int) -> Bool {
  if is_listed(studio.gaps, earlier.kind, later.kind) {
    days >= 1 and is_long_enough(studio.gaps, earlier.kind, later.kind, days)
  } else {
    days > recovery(studio, earlier) and is_long_enough(studio.gaps, later.kind, earlier.kind, days)
  }
}

spec fn is_listed(gaps: [Gap], from: Str, to: Str) -> Bool {
  any gap in gaps { gap.from == from and gap.to == to }
}

spec fn is_long_enough(gaps: [Gap], from: Str, to: Str, days: Int) -> Bool {
  every gap in gaps {
    if gap.from == from and gap.to == to { days >= gap.min_days }
  }
}

// Rule 2. A maximum gap holds up to each planned visit, from the nearest visit of those two kinds.
pub spec fn has_no_long_wait(gaps: [Gap], course: Course) -> Bool {
  visits = course.used + course.planned
  every earlier in visits {
    every later in course.planned {
      if is_since_restart(course, earlier) and are_nearest(visits, earlier, later) {
        is_soon_enough(gaps, earlier, later)
      }
    }
  }
}

pub spec fn is_since_restart(course: Course, visit: Visit) -> Bool {
  not (course.restarted_on is some(restart) and visit.date < restart)
    and not (course.restarted_kinds.get(visit.kind) is some(own) and visit.date < own)
}

// Each used visit whose maximum gaps were lifted before still has them lifted.
pub spec fn undoes_no_restart(before: Course, after: Course) -> Bool {
  every visit in before.used {
    is_since_restart(before, visit) or not is_since_restart(after, visit)
  }
}

spec fn are_nearest(visits: [Visit], earlier: Visit, later: Visit) -> Bool {
  every visit in visits {
    if visit.kind == earlier.kind or visit.kind == later.kind {
      visit.date <= earlier.date or visit.date >= later.date
    }
  }
}

spec fn is_soon_enough(gaps: [Gap], earlier: Visit, later: Visit) -> Bool {
  every gap in gaps {
    if gap.from == earlier.kind and gap.to == later.kind and gap.max_days is some(most) {
      days_between(earlier.date, later.date) <= most
    }
  }
}

// Rule 2 from her side. Once a series has begun, each of its planned visits has another in the days
// before it, within the maximum.
pub proof fn no_series_stalls(gaps: [Gap], course: Course, begun: Visit, later: Visit) {
  spec visits = course.used + course.planned

  require has_no_long_wait(gaps, course), visits.has(begun), course.planned.has(later)
  require begun.kind == later.kind, begun.date < later.date, is_since_restart(course, begun)

  claim every gap in gaps {
    if gap.from == later.kind and gap.to == later.kind and gap.max_days is some(most) {
      any visit in visits {
        visit.kind == later.kind and 1 <= days_between(visit.date, later.date) <= most
      }
    }
  }

  decreases days_between(begun.date, later.date)

  between = visits.first_where(visit => {
    visit.kind == later.kind and begun.date < visit.date < later.date
  })

  if between is some(nearer) { no_series_stalls(gaps, course, nearer, later) }
}

// Rule 3. Each protected run of days is before the visit or after its recovery, and the big day is
// after.
pub spec fn heals_in_time(studio: Studio, course: Course, visit: Visit) -> Bool {
  days = recovery(studio, visit)
  (every span in course.protected {
    span.last < visit.date or days_between(visit.date, span.first) > days
  })
    and if course.big_day is some(big_day) {
      days_between(visit.date, big_day) > days
    } else {
      true
    }
}

// Rule 4, and that a missed day isn't offered again.
pub spec fn can_come(studio: Studio, course: Course, date: Date, today: Date) -> Bool {
  date >= today
    and 0 <= days_between(course.bought_on, date) < studio.validity_days
    and (every weekday in studio.closed_weekdays { Int(weekday) + 1 != date.weekday() })
    and (every span in studio.closed { date < span.first or span.last < date })
    and (every trip in course.trips { date < trip.first or trip.last < date })
    and not course.missed.has(date)
}

// Rule 5 needs this: no more sessions of the kind are used or planned than she bought.
pub spec fn is_covered(course: Course, kind: Str) -> Bool {
  course.used.count(visit => visit.kind == kind) + course.planned.count(visit => visit.kind == kind)
    <= (course.sessions.get(kind) else 0)
}

// Rule 8. A planned visit comes more than a maximum gap after another, whatever has been restarted.
pub spec fn is_past_maximum(gaps: [Gap], course: Course, breach: Breach) -> Bool {
  visits = course.used + course.planned
  visits.has(breach.earlier)
    and course.planned.has(breach.later)
    and is_long_wait(gaps, visits, breach)
}

pub spec fn is_long_wait(gaps: [Gap], visits: [Visit], breach: Breach) -> Bool {
  Breach { earlier, later, days, limit } = breach
  are_nearest(visits, earlier, later)
    and days == days_between(earlier.date, later.date)
    and days > limit
    and any gap in gaps {
      gap.from == earlier.kind and gap.to == later.kind and gap.max_days == limit
    }
}

// Rule 8. Two used visits are fewer days apart than the least that a planned visit would keep.
pub spec fn is_too_close(studio: Studio, used: [Visit], breach: Breach) -> Bool {
  are_a_pair(used, breach.earlier, breach.later) and is_short_gap(studio, breach)
}

pub spec fn is_short_gap(studio: Studio, breach: Breach) -> Bool {
  Breach { earlier, later, days, limit } = breach
  days == days_between(earlier.date, later.date)
    and days < limit
    and may_follow_after(studio, earlier, later, limit)
    and not may_follow_after(studio, earlier, later, limit - 1)
}

// Of two visits on one day, the one that's listed first is the earlier.
pub spec fn are_a_pair(used: [Visit], earlier: Visit, later: Visit) -> Bool {
  any at, second in used {
    any other, first in used {
      first == earlier
        and second == later
        and (first.date < second.date or (first.date == second.date and other < at))
    }
  }
}

// Rules 9 and 10. The course is the one from before the planning, so its planned visits are the old
// ones.
pub spec fn is_diary_kept(course: Course, planned: [Visit], today: Date) -> Bool {
  (every visit in course.fixed { planned.has(visit) })
    and every visit in planned { fits_her_diary(course, visit, today) }
}

pub spec fn fits_her_diary(course: Course, visit: Visit, today: Date) -> Bool {
  course.fixed.has(visit)
    or (is_her_weekday(course, visit.date)
      and (course.planned.has(visit) or days_between(today, visit.date) >= course.notice_days))
}

spec fn is_her_weekday(course: Course, date: Date) -> Bool {
  weekdays = course.weekdays else return true
  any weekday in weekdays { Int(weekday) + 1 == date.weekday() }
}

// The visit whose session goes to an exchange, or to a treatment that wasn't planned. Of those that
// aren't fixed, a missed one goes before any other, and then a later one before an earlier.
pub spec fn is_first_to_go(course: Course, kind: Str, visit: Visit) -> Bool {
  is_missed = course.missed.has(visit.date)
  visit.kind == kind and not course.fixed.has(visit) and every other in course.planned {
    if other.kind == kind and not course.fixed.has(other) {
      if course.missed.has(other.date) == is_missed { other.date <= visit.date } else { is_missed }
    }
  }
}

// Every gap is between kinds that the studio offers, and is given once.
pub spec fn has_clear_gaps(studio: Studio) -> Bool {
  every at, gap in studio.gaps {
    studio.recovery_days.has(gap.from)
      and studio.recovery_days.has(gap.to)
      and not is_listed(studio.gaps[..at], gap.from, gap.to)
  }
}

// The course has only sessions that are offered and were bought, and records nothing after today.
// Any big day is after the purchase.
pub spec fn has_true_records(studio: Studio, course: Course, today: Date) -> Bool {
  (every kind, bought in course.sessions { bought == 0 or studio.recovery_days.has(kind) })
    and (every visit in course.planned { is_covered(course, visit.kind) })
    and (every visit in course.used { is_covered(course, visit.kind) and visit.date <= today })
    and are_restarts_made(course, today)
    and not (course.big_day is some(big_day) and days_between(course.bought_on, big_day) < 1)
}

pub spec fn are_restarts_made(course: Course, today: Date) -> Bool {
  is_made_by(course, course.restarted_on else today, today)
    and every _, restart in course.restarted_kinds { is_made_by(course, restart, today) }
}

// A restart is only dated tomorrow if it was made after today's visit.
pub spec fn is_made_by(course: Course, restart: Date, today: Date) -> Bool {
  days_ahead = days_between(today, restart)
  days_ahead <= 0 or (days_ahead == 1 and course.used.any(visit => visit.date == today))
}

// No past visit is still in the plan, unless it's known to have been missed.
pub spec fn is_settled(planned: [Visit], missed: [Date], today: Date) -> Bool {
  every visit in planned { visit.date >= today or missed.has(visit.date) }
}

spec fn recovery(studio: Studio, visit: Visit) -> Int {
  studio.recovery_days.get(visit.kind) else 0
}
