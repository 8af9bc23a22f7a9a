// Finds the gaps that a course doesn't keep, so that the client can be told.

pub module

must only panic explicitly

import time { days_between }
import ./course { Course, Visit }
import ./rules
import ./studio { Studio }

// Two visits that are `days` apart, where the studio's minimum or maximum is `limit`.
pub data Breach { earlier: Visit, later: Visit, days: Int, limit: Int }

// In a sound plan, only a wait from a used visit can pass its maximum.
internal fn past_maximum(studio: Studio, course: Course) -> List<Breach> {
  visits = course.used + course.planned
  var found = List<Breach>()
  for later in course.planned {
    for earlier in course.used {
      limit = studio.max_gap(earlier.kind, later.kind) else continue
      days = days_between(earlier.date, later.date)
      if days > limit and not rules.is_either_kind_between(visits, earlier, later) {
        // A visit that was entered twice starts only one wait.
        found.push_unique(Breach { earlier, later, days, limit })
      }
    }
  }

  in_order(found)
}

// Two used visits on one day are one pair, in the order that they're listed.
internal fn too_close(studio: Studio, used: [Visit]) -> List<Breach> {
  var found = List<Breach>()
  for at, later in used {
    for other, earlier in used {
      if (earlier.date, other) >= (later.date, at) { continue }
      limit = studio.min_gap(earlier.kind, later.kind)
      days = days_between(earlier.date, later.date)
      if days < limit { found.push(Breach { earlier, later, days, limit }) }
    }
  }

  in_order(found)
}

fn in_order(take breaches: List<Breach>) -> List<Breach> {
  breaches.sort_by(breach => (breach.later.date, breach.earlier.date))
  breaches
}
