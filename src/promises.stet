// The rules of NOTES.md, in the terms that claims use. None of this runs. It mustn't call the code
// that it judges, or one slip would change both.

import time { days_between }
import ./course { Visit }
import ./studio { Gap, Studio }

// Rule 1. Each planned visit is far enough from every used one, and from every earlier planned one.
pub spec fn are_all_spaced(studio: Studio, used: [Visit], planned: [Visit]) -> Bool {
  every at, later in planned {
    (every earlier in used { is_spaced(studio, earlier, later) })
      and every earlier in planned[..at] { is_spaced(studio, earlier, later) }
  }
}

pub spec fn is_spaced(studio: Studio, earlier: Visit, later: Visit) -> Bool {
  days = days_between(earlier.date, later.date)
  if is_listed(studio.gaps, earlier.kind, later.kind) {
    days >= 1 and is_long_enough(studio.gaps, earlier.kind, later.kind, days)
  } else {
    days > recovery(studio, earlier) and is_long_enough(studio.gaps, later.kind, earlier.kind, days)
  }
}

spec fn is_listed(gaps: [Gap], from: Str, to: Str) -> Bool {
  any gap in gaps { gap.from == from and gap.to == to }
}

spec fn is_long_enough(gaps: [Gap], from: Str, to: Str, days: Int) -> Bool {
  every gap in gaps {
    if gap.from == from and gap.to == to { days >= gap.min_days }
  }
}

spec fn recovery(studio: Studio, visit: Visit) -> Int {
  studio.recovery_days.get(visit.kind) else 0
}
