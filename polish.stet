// Improves a plan by one visit at a time, while every other visit stays where it is.
//
// A search that's cut short may have set aside all of its good drafts. This isn't limited by the
// effort, so she never loses a session that could simply be added, or a date that she could keep.

import ./board { Board, Slot }

// The slots have to be a sound plan, in order.
pub fn improve(board: Board, edit slots: List<Slot>) {
  // Any change can make room for another. Old dates go first, since a new one could block them.
  while restore_old_dates(board, edit slots) or add_sessions(board, edit slots) {}
}

// Returns whether it gave any back.
fn restore_old_dates(board: Board, edit slots: List<Slot>) -> Bool {
  var has_changed = false
  for booked in board.booked_slots() {
    if slots.has(booked) { continue }
    slots =
      with_added(board, slots, booked) else with_moved_back(board, slots, booked) else continue
    has_changed = true
  }

  has_changed
}

// Returns whether it added any.
fn add_sessions(board: Board, edit slots: List<Slot>) -> Bool {
  placed = slots.size
  for day in 0..board.days {
    for series_id in 0..board.series.size {
      slots = with_added(board, slots, Slot { day, series_id }) else continue
    }
  }

  slots.size > placed
}

// A fixed visit counts as booked, so it's never the one that goes back.
fn with_moved_back(board: Board, slots: [Slot], booked: Slot) -> List<Slot>? {
  for at, moved in slots {
    if moved.series_id != booked.series_id or board.is_booked(moved) { continue }
    if with_added(board, slots[..at] + slots[at + 1..], booked) is some(plan) { return plan }
  }

  none
}

// Returns none unless that makes a sound plan.
fn with_added(board: Board, slots: [Slot], slot: Slot) -> List<Slot>? {
  series = board.series[slot.series_id]
  if series.free_from(slot.day) != slot.day { return none }
  if slots.count(other => other.series_id == slot.series_id) == series.left { return none }

  at = slots.partition_point(other => other.day < slot.day)
  plan = slots[..at] + [slot] + slots[at..]
  if keeps_gaps(board, plan) { plan } else { none }
}

// The minimum gaps after used visits are left to the board's free days.
fn keeps_gaps(board: Board, slots: [Slot]) -> Bool {
  var last_days = List<Int?>.filled(board.series.size, none)
  for slot in slots {
    own_last = last_days[slot.series_id]
    for other, rule in board.series[slot.series_id].after {
      if last_days[other] is some(last) {
        days = slot.day - last
        if days < rule.min { return false }

        // A maximum binds only the nearest pair, so any later visit of this series ended the wait.
        is_nearest_pair = last >= (own_last else last)
        if rule.max is some(most) and days > most and is_nearest_pair { return false }
      } else if own_last is none and rule.due is some(due) and slot.day > due {
        return false
      }
    }

    last_days[slot.series_id] = slot.day
  }

  true
}
