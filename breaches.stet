// Finds the gaps that a course doesn't keep, so that the client can be told.

pub module

must only panic explicitly

import time { days_between }
import ./course { Course, Visit }
import ./promises { has_clear_gaps, is_long_wait, is_short_gap, is_too_close }
import ./rules
import ./studio { Studio }

// Two visits that are `days` apart, where the studio's minimum or maximum is `limit`.
pub data Breach { earlier: Visit, later: Visit, days: Int, limit: Int }

// In a sound plan, only a wait from a used visit can pass its maximum.
internal fn past_maximum(studio: Studio, course: Course) -> List<Breach> {
  proved require has_clear_gaps(studio)
  claim every breach: Breach {
    result.has(breach)
      == (course.used.has(breach.earlier)
        and course.planned.has(breach.later)
        and is_long_wait(studio.gaps, course.used + course.planned, breach))
  }

  visits = course.used + course.planned
  var found = List<Breach>()
  for at, later in course.planned {
    invariant every breach: Breach {
      found.has(breach)
        == (course.used.has(breach.earlier)
          and course.planned[..at].has(breach.later)
          and is_long_wait(studio.gaps, visits, breach))
    }

    spec before = found
    for other, earlier in course.used {
      invariant every breach: Breach {
        found.has(breach)
          == (before.has(breach)
            or (course.used[..other].has(breach.earlier)
              and breach.later == later
              and is_long_wait(studio.gaps, visits, breach)))
      }

      // A visit that was entered twice starts only one wait.
      if long_wait(studio, visits, earlier, later) is some(breach) { found.push_unique(breach) }
    }
  }

  in_order(found)
}

fn long_wait(studio: Studio, visits: [Visit], earlier: Visit, later: Visit) -> Breach? {
  proved require has_clear_gaps(studio)
  claim every breach: Breach {
    (result == breach)
      == (breach.earlier == earlier
        and breach.later == later
        and is_long_wait(studio.gaps, visits, breach))
  }

  limit = try studio.max_gap(earlier.kind, later.kind)
  days = days_between(earlier.date, later.date)
  if days <= limit or rules.is_either_kind_between(visits, earlier, later) { return none }
  Breach { earlier, later, days, limit }
}

// Two used visits on one day are one pair, in the order that they're listed.
internal fn too_close(studio: Studio, used: [Visit]) -> List<Breach> {
  proved require has_clear_gaps(studio)
  claim every breach: Breach { result.has(breach) == is_too_close(studio, used, breach) }

  var found = List<Breach>()
  for at, later in used {
    for other, earlier in used {
      invariant every breach in found { is_too_close(studio, used, breach) }
      invariant every second in 0..at {
        every first in 0..used.size { is_reported(studio, used, first, second, found) }
      }

      invariant every first in 0..other { is_reported(studio, used, first, at, found) }

      if (earlier.date, other) >= (later.date, at) { continue }
      if short_gap(studio, earlier, later) is some(breach) { found.push(breach) }
    }
  }

  in_order(found)
}

// If the used visits at these two positions were too close, that has been found.
spec fn is_reported(
  studio: Studio,
  used: [Visit],
  first: Int,
  second: Int,
  found: [Breach],
) -> Bool {
  every breach: Breach {
    if used.get(first) == breach.earlier
        and used.get(second) == breach.later
        and (breach.earlier.date < breach.later.date
          or (breach.earlier.date == breach.later.date and first < second))
        and is_short_gap(studio, breach) {
      found.has(breach)
    }
  }
}

fn short_gap(studio: Studio, earlier: Visit, later: Visit) -> Breach? {
  proved require has_clear_gaps(studio)
  claim every breach: Breach {
    (result == breach)
      == (breach.earlier == earlier and breach.later == later and is_short_gap(studio, breach))
  }

  limit = studio.min_gap(earlier.kind, later.kind)
  days = days_between(earlier.date, later.date)
  if days < limit { Breach { earlier, later, days, limit } } else { none }
}

fn in_order(take breaches: List<Breach>) -> List<Breach> {
  claim every breach: Breach { result.has(breach) == (old breaches).has(breach) }

  breaches.sort_by(breach => (breach.later.date, breach.earlier.date))
  breaches
}
