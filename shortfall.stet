// Says which sessions don't fit, and why.

pub module

import ./board { Board, Quota, Series, SeriesId }
import ./course { Course, Visit, count_of }
import ./outlook { Outlook }
import ./search
import ./studio { Kind }

pub data Shortfall { count: Size, reason: Reason }

// Each takes her weekdays, her notice and her fixed visits as given. So a kind that's "alone" still
// shares the plan with the fixed visits, and with any that they need ahead of them.
pub type Reason =
  // The maximum gap from this used visit runs out before the first free day. A restart lifts it.
  | overdue(Visit)
  // No more would fit, even if it were the only kind left and the course were restarted.
  | no_time
  // It could only take the place of another session.
  | crowded
  // More would fit alone but for the maximum gap from this used visit. If that's of another kind,
  // giving it again wouldn't add a session, or the gap leads up to a fixed visit. A restart lifts
  // it.
  | held_back(Visit)
  // The search found no place for it, but ran out of effort before it could rule one out.
  | not_found

pub fn Reason.names_a_restart(self) -> Bool {
  match self {
    :overdue(_) | :held_back(_) => true
    :no_time | :crowded | :not_found => false
  }
}

// `is_fullest` says whether the course's plan is known to place as many sessions as any could.
internal fn find_all(
  board: Board,
  course: Course,
  is_fullest: Bool,
  effort: Int,
) -> Map<Kind, Shortfall> {
  claim adds_up(course, result)

  var shortfalls = Map<Kind, Shortfall>()
  for kind, _ in course.sessions {
    tally = course.tally(kind) catch _ {
      panic("a sound plan has no more sessions than were bought")
    }

    if tally.unplaced > 0 {
      shortfalls[kind] = Shortfall {
        count: tally.unplaced,
        reason: reason_for(board, course, kind, is_fullest, effort),
      }
    }
  }

  shortfalls
}

// For each kind, the sessions used, planned and unplaced add up to the number bought.
pub spec fn adds_up(course: Course, unplaced: Map<Kind, Shortfall>) -> Bool {
  (every kind, _ in unplaced { course.sessions.has(kind) })
    and every kind, bought in course.sessions {
      course.used.count(visit => visit.kind == kind)
          + course.planned.count(visit => visit.kind == kind)
          + (unplaced.get(kind)?.count else 0)
        == bought
    }
}

fn reason_for(board: Board, course: Course, kind: Str, is_fullest: Bool, effort: Int) -> Reason {
  series_id = board.series.find_where(series => series.kind == kind) else panic("it was bought")
  series = board.series[series_id]
  first = series.free_from(0) else return :no_time
  for other, earlier in board.series {
    // Another visit of the earlier kind would start the wait afresh.
    is_final = other == series_id or earlier.left == 0
    if is_final and series.after[other].due is some(due) and due < first {
      return :overdue(start_of_wait(course, earlier.kind, kind))
    }
  }

  if board.fixed.is_empty() {
    reason_by_outlook(board, course, series_id, is_fullest)
  } else {
    reason_by_search(board, course, series_id, is_fullest, effort / board.series.size)
  }
}

// With no fixed visits, a series' outlook says exactly how many of it would fit alone.
fn reason_by_outlook(
  board: Board,
  course: Course,
  series_id: SeriesId,
  is_fullest: Bool,
) -> Reason {
  series = board.series[series_id]
  kind = series.kind
  outlook = Outlook.new(board, series_id)
  planned = count_of(course.planned, kind)
  if planned == room_by(board, series, outlook, none) { return :no_time }
  if planned == room_by(board, series, outlook, series.after[series_id].due) {
    return :held_back(start_of_wait(course, kind, kind))
  }

  if not is_fullest { return :not_found }

  // With no other kind in the plan, it would have to start before any maximum gap ran out.
  soonest =
    series.after.find_min_by(rule => rule.due else board.days) else panic("it has one for itself")
  if planned < room_by(board, series, outlook, series.after[soonest].due) { return :crowded }
  :held_back(start_of_wait(course, board.series[soonest].kind, kind))
}

// A fixed visit may need others ahead of it, which an outlook knows nothing of. So this searches
// for a plan with one more of the series, and then again as each kind is restarted, its own first.
fn reason_by_search(
  take board: Board,
  course: Course,
  series_id: SeriesId,
  is_fullest: Bool,
  effort: Int,
) -> Reason {
  least = count_of(course.planned, board.series[series_id].kind) + 1
  board.quota = Quota { series_id, least }
  match search.any_order(board, effort) {
    :found(_) => return if is_fullest { :crowded } else { :not_found }
    :cut_short => return :not_found
    :impossible => {}
  }

  for from in List.filled_by(board.series.size, at => at).sorted_by(at => at != series_id) {
    to = board.series.find_where(series => series.after[from].due is not none) else continue
    used = start_of_wait(course, board.series[from].kind, board.series[to].kind)
    for edit series in board.series { series.after[from].due = none }
    match search.any_order(board, effort) {
      :found(_) => return :held_back(used)
      :cut_short => return :not_found
      :impossible => {}
    }
  }

  :no_time
}

// How many of a series would fit alone, if the next of them couldn't be after this day.
fn room_by(board: Board, series: Series, outlook: Outlook, due: Int?) -> Int {
  last = min(due else board.days, board.days - 1)
  if last < 0 { 0 } else { outlook.best(series.left, 0, last) / board.session_worth }
}

fn start_of_wait(course: Course, from: Str, to: Str) -> Visit {
  date = course.waiting_since(from, to) else panic("a used visit set the due day")
  Visit { date, kind: from }
}
