// The best that one series could score if it had the calendar to itself. The other kinds can only
// get in its way, so the sum over all series is a ceiling on any plan's score.

import ./board { Board, SeriesId }

pub type Outlook { rows: List<Row>, fixed_days: List<Int> }

// For a number of sessions left, the best score with the next visit on each day, or from it on.
// It's 0 if the series' later fixed visits couldn't all be kept.
data Row { on: List<Int>, from: List<Int> }

pub fn Outlook.new(board: Board, series_id: SeriesId) -> Outlook {
  fixed_days = board.fixed.filter(fixed => fixed.series_id == series_id).map(fixed => fixed.day)
  nothing = List.filled(board.days, 0)
  var rows: List<Row> = [Row { on: nothing, from: nothing }]
  for _ in 0..board.series[series_id].left {
    row = with_one_more(board, series_id, fixed_days, rows[rows.size - 1].on)
    if row.on == rows[rows.size - 1].on { break }  // No further session would fit either.
    rows.push(row)
  }

  Outlook { rows, fixed_days }
}

// The best score for `left` sessions, if the next of them is between these two days.
pub fn Outlook.best(self, left: Size, first: Int, last: Int) -> Int {
  row = @row(left)
  end = @fixed_days.first_where(day => day >= first) else (row.on.size - 1)
  if last >= end { row.from[first] } else { row.on[first..=last].max() else 0 }
}

// The first day from this one on for the next of `left` sessions, if they're to keep the series'
// fixed visits.
pub fn Outlook.first_in_time(self, left: Size, first: Int) -> Int? {
  first + try @row(left).on[first..].find_where(score => score > 0)
}

fn Outlook.row(self, left: Size) -> read Row { @rows[min(left, @rows.size - 1)] }

fn with_one_more(board: Board, series_id: SeriesId, fixed_days: [Int], rest: [Int]) -> Row {
  series = board.series[series_id]
  rule = series.after[series_id]
  var on = List.filled(board.days, 0), from = List.filled(board.days, 0), best = 0

  // The days in reach for the following visit, without any that a nearer one matches. So the
  // farthest is the best.
  var in_reach = Deque<Int>(), next_fixed: Int? = none
  for day in reverse 0..board.days {
    nearest = day + rule.min
    if nearest <= (next_fixed else (board.days - 1)) {
      while in_reach.first() is some(next) and rest[next] <= rest[nearest] {
        _ = in_reach.pop_front()
      }

      in_reach.push_front(nearest)
    }

    if rule.max is some(most) and in_reach.last() == day + most + 1 { _ = in_reach.pop_back() }
    if series.free_from(day) == day {
      later = in_reach.last().map(next => rest[next]) else 0
      if later > 0 or next_fixed is none {
        on[day] = board.session_worth + Int(series.booked.has(day)) + later
      }
    }

    // No earlier visit may skip a fixed one.
    if fixed_days.has(day) {
      next_fixed = day
      in_reach.clear()
      best = 0
    }

    best = max(best, on[day])
    from[day] = best
  }

  Row { on, from }
}
