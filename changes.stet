// What a client has to be told when one plan replaces another.

pub module

must only panic explicitly

import time { Date }
import ./course { Visit }

pub type Change =
  | added(Visit)
  | moved(from: Date, to: Visit)
  | dropped(Visit)  // Its session no longer has a date.

// Visits that are in both plans aren't changes. The rest of each kind are paired in date order.
pub fn between(before: [Visit], after: [Visit]) -> List<Change> {
  var gone = before.sorted_by(visit => visit.date), fresh = List<Visit>()
  for visit in after {
    if gone.find(visit) is some(at) { _ = gone.remove(at) } else { fresh.push(visit) }
  }

  var changes = List<Change>()
  for visit in fresh {
    if gone.find_where(other => other.kind == visit.kind) is some(at) {
      changes.push(:moved(gone.remove(at).date, visit))
    } else {
      changes.push(:added(visit))
    }
  }

  for visit in gone { changes.push(:dropped(visit)) }
  changes
}
