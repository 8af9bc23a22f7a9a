// The rules of NOTES.md, in the terms that claims use. None of this runs. It mustn't call the code
// that it judges, or one slip would change both.

import time { days_between }
import ./course { Course, Visit }
import ./studio { Gap, Studio }

// Rule 1. Each planned visit is far enough from every used one, and from every earlier planned one.
pub spec fn are_all_spaced(studio: Studio, used: [Visit], planned: [Visit]) -> Bool {
  every at, later in planned {
    (every earlier in used { is_spaced(studio, earlier, later) })
      and every earlier in planned[..at] { is_spaced(studio, earlier, later) }
  }
}

pub spec fn is_spaced(studio: Studio, earlier: Visit, later: Visit) -> Bool {
  days = days_between(earlier.date, later.date)
  if is_listed(studio.gaps, earlier.kind, later.kind) {
    days >= 1 and is_long_enough(studio.gaps, earlier.kind, later.kind, days)
  } else {
    days > recovery(studio, earlier) and is_long_enough(studio.gaps, later.kind, earlier.kind, days)
  }
}

spec fn is_listed(gaps: [Gap], from: Str, to: Str) -> Bool {
  any gap in gaps { gap.from == from and gap.to == to }
}

spec fn is_long_enough(gaps: [Gap], from: Str, to: Str, days: Int) -> Bool {
  every gap in gaps {
    if gap.from == from and gap.to == to { days >= gap.min_days }
  }
}

// Rule 2. A maximum gap holds up to each planned visit, from the nearest visit of those two kinds.
pub spec fn has_no_long_wait(gaps: [Gap], course: Course) -> Bool {
  visits = course.used + course.planned
  every earlier in visits {
    every later in course.planned {
      if is_since_restart(course, earlier) and are_nearest(visits, earlier, later) {
        is_soon_enough(gaps, earlier, later)
      }
    }
  }
}

spec fn is_since_restart(course: Course, visit: Visit) -> Bool {
  course.restarted_on is none or course.restarted_on is some(restart) and restart <= visit.date
}

spec fn are_nearest(visits: [Visit], earlier: Visit, later: Visit) -> Bool {
  every visit in visits {
    if visit.kind == earlier.kind or visit.kind == later.kind {
      visit.date <= earlier.date or visit.date >= later.date
    }
  }
}

spec fn is_soon_enough(gaps: [Gap], earlier: Visit, later: Visit) -> Bool {
  every gap in gaps {
    if gap.from == earlier.kind and gap.to == later.kind and gap.max_days is some(most) {
      days_between(earlier.date, later.date) <= most
    }
  }
}

// Rule 2 from her side. Once a series has begun, each of its planned visits has another in the days
// before it, within the maximum.
pub proof fn no_series_stalls(gaps: [Gap], course: Course, begun: Visit, later: Visit) {
  spec visits = course.used + course.planned

  require has_no_long_wait(gaps, course), visits.has(begun), course.planned.has(later)
  require begun.kind == later.kind, begun.date < later.date, is_since_restart(course, begun)

  claim every gap in gaps {
    if gap.from == later.kind and gap.to == later.kind and gap.max_days is some(most) {
      any visit in visits {
        visit.kind == later.kind and 1 <= days_between(visit.date, later.date) <= most
      }
    }
  }

  decreases days_between(begun.date, later.date)

  between = visits.first_where(visit => {
    visit.kind == later.kind and begun.date < visit.date < later.date
  })

  if between is some(nearer) { no_series_stalls(gaps, course, nearer, later) }
}

spec fn recovery(studio: Studio, visit: Visit) -> Int {
  studio.recovery_days.get(visit.kind) else 0
}
