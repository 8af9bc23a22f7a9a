// Improves a plan by one visit at a time, while every other visit stays where it is.
//
// A search that's cut short may have set aside all of its good drafts. This isn't limited by the
// effort, so she never loses a session that could simply be added, or a date that she could keep.

import ./board { Board, Slot }

// The visits have to be a sound plan, in order.
pub fn improve(board: Board, edit visits: List<Slot>) {
  // Any change can make room for another. Old dates go first, since a new one could block them.
  while restore_old_dates(board, edit visits) or add_sessions(board, edit visits) {}
}

// Returns whether it gave any back.
fn restore_old_dates(board: Board, edit visits: List<Slot>) -> Bool {
  var has_changed = false
  for old_visit in board.old_visits() {
    if visits.has(old_visit) { continue }
    visits = with_added(board, visits, old_visit)
      else with_moved_back(board, visits, old_visit)
      else continue
    has_changed = true
  }

  has_changed
}

// Returns whether it added any.
fn add_sessions(board: Board, edit visits: List<Slot>) -> Bool {
  placed = visits.size
  for day in 0..board.days {
    for series in 0..board.series.size {
      visits = with_added(board, visits, Slot { day, series }) else continue
    }
  }

  visits.size > placed
}

// A fixed visit counts as booked, so it's never the one that goes back.
fn with_moved_back(board: Board, visits: [Slot], old_visit: Slot) -> List<Slot>? {
  for at, moved in visits {
    if moved.series != old_visit.series or board.is_booked(moved) { continue }
    if with_added(board, visits[..at] + visits[at + 1..], old_visit) is some(plan) { return plan }
  }

  none
}

// Returns none unless that makes a sound plan.
fn with_added(board: Board, visits: [Slot], visit: Slot) -> List<Slot>? {
  series = board.series[visit.series]
  if series.free_from(visit.day) != visit.day { return none }
  if visits.count(other => other.series == visit.series) == series.left { return none }

  at = visits.partition_point(other => other.day < visit.day)
  plan = visits[..at] + [visit] + visits[at..]
  if keeps_gaps(board, plan) { plan } else { none }
}

// The minimum gaps after used visits are left to the board's free days.
fn keeps_gaps(board: Board, visits: [Slot]) -> Bool {
  var last_days = List<Int?>.filled(board.series.size, none)
  for visit in visits {
    own_last = last_days[visit.series]
    for other, spacing in board.series[visit.series].after {
      if last_days[other] is some(last) {
        days = visit.day - last
        if days < spacing.min { return false }
        if spacing.max is some(most) and days > most and last >= (own_last else last) {
          return false
        }
      } else if own_last is none and spacing.due is some(due) and visit.day > due {
        return false
      }
    }

    last_days[visit.series] = visit.day
  }

  true
}
