// Finds the dates for visits whose order has been chosen.
//
// Every rule can only push a visit later: a minimum gap pushes the second of a pair, and a maximum
// pulls the first one after it. So pushing until nothing moves gives the earliest dates for that
// order, and if a visit falls off the end, the order has no dates at all.

import ./board { Board, SeriesId, Slot }

pub data Step {
  series_id: SeriesId,
  day: Int,
  // It can't be pushed beyond this day.
  latest: Int,
  // The position of the next step in the same series.
  successor: Size? = none,
}

pub type Draft {
  pub readonly steps: List<Step>,
  // The position of the last step in each series.
  last_of: List<Size?>,
  // How many of the board's fixed visits it has. It never goes past one that it lacks.
  fixed_count: Size = 0,
}

pub fn Draft.new(board: Board) -> Draft {
  Draft { steps: [], last_of: List<Size?>.filled(board.series.size, none) }
}

// Returns the draft with one more visit at its end, or none if no dates would suit. A visit that's
// pinned to a day is never pushed off it.
pub fn Draft.followed_by(
  self,
  board: Board,
  series_id: SeriesId,
  pinned_to: Int? = none,
  not_before: Int = 0,
) -> Draft? {
  earliest = try @earliest(board, series_id)
  day = pinned_to else max(earliest, not_before)
  if day < earliest { return none }

  var latest = pinned_to else (board.days - 1)
  var fixed_count = @fixed_count
  if board.fixed.get(@fixed_count) is some(fixed) {
    if fixed.series_id == series_id and pinned_to == fixed.day {
      fixed_count += 1
    } else {
      latest = min(latest, fixed.day - 1)
    }
  }

  for other in 0..@last_of.size {
    latest = min(latest, try @latest_after(board, other, series_id, day))
  }

  position = @steps.size
  var next = Draft {
    steps: copy @steps + [Step { series_id, day, latest }],
    last_of: copy @last_of,
    fixed_count,
  }

  if @last_of[series_id] is some(previous) { next.steps[previous].successor = position }
  next.last_of[series_id] = position
  if next.settle(board) { next } else { none }
}

pub fn Draft.slots(self) -> List<Slot> {
  @steps.map(step => Slot { day: step.day, series_id: step.series_id })
}

pub fn Draft.count_of(self, series_id: SeriesId) -> Size {
  @steps.count(step => step.series_id == series_id)
}

// How many more visits of this series it needs before it can be a plan.
pub fn Draft.owed(self, board: Board, series_id: SeriesId) -> Int {
  fixed = board.fixed[@fixed_count..].count(slot => slot.series_id == series_id)
  if board.quota is some(quota) and quota.series_id == series_id {
    max(fixed, quota.least - @count_of(series_id))
  } else {
    fixed
  }
}

pub fn Draft.is_a_plan(self, board: Board) -> Bool {
  if board.quota is some(quota) and @count_of(quota.series_id) < quota.least { return false }
  @fixed_count == board.fixed.size
}

// The first day on which the next visit in this series could be.
pub fn Draft.earliest(self, board: Board, series_id: SeriesId) -> Int? {
  var day = 0
  for other, last in @last_of {
    if last is some(at) {
      day = max(day, @steps[at].day + board.series[series_id].after[other].min)
    }
  }

  board.series[series_id].free_from(day)
}

// The last day that the maximum gap from series `from` could allow for the next visit in `to`, or
// none if it's already certain that neither `day` nor a later one will do.
pub fn Draft.latest_after(self, board: Board, from: SeriesId, to: SeriesId, day: Int) -> Int? {
  rule = board.series[to].after[from]
  var latest = board.days - 1
  if @last_of[from] is some(at) {
    // A maximum binds only the nearest pair, so a visit in `to` since then has ended the wait.
    is_nearest_pair = at >= (@last_of[to] else at)
    if rule.max is some(max_gap) and is_nearest_pair {
      // Without this test, the two ends would push each other all the way to the last day.
      if day > @steps[at].day + max_gap and @shortest_span(board, at, to) > max_gap { return none }
      latest = min(latest, @steps[at].latest + max_gap)
    }
  } else if @last_of[to] is none and rule.due is some(due) {
    latest = min(latest, due)
  }

  if day <= latest { latest } else { none }
}

// The days that minimum gaps alone put between the step at `first` and a new visit in this series.
fn Draft.shortest_span(self, board: Board, first: Size, series_id: SeriesId) -> Int {
  var ready = List.filled(board.series.size, 0)
  for step in @steps[first..] {
    day = ready[step.series_id]
    for other, each in board.series {
      ready[other] = max(ready[other], day + each.after[step.series_id].min)
    }
  }

  ready[series_id]
}

// Pushes visits later until the last one keeps its gaps too. Returns false if that can't be done.
fn Draft.settle(edit self, board: Board) -> Bool {
  var at = @steps.size - 1
  while at < @steps.size {
    series = board.series[@steps[at].series_id]
    first = @first_that_binds(at)
    var day = @steps[at].day
    for earlier in @steps[first..at] {
      day = max(day, earlier.day + series.after[earlier.series_id].min)
    }

    day = series.free_from(day) else return false
    if day > @steps[at].latest { return false }
    @steps[at].day = day

    var resume_at = at + 1
    for position in first..at {
      edit earlier = @steps[position]
      max_gap = series.after[earlier.series_id].max else continue

      // A maximum binds only the nearest pair. None of this step's series lies between the two, so
      // that's when none of the earlier one's does.
      is_nearest_pair = (earlier.successor else at) >= at
      if is_nearest_pair and day - earlier.day > max_gap {
        earlier.day = day - max_gap
        resume_at = min(resume_at, position)
      }
    }

    at = resume_at
  }

  true
}

// A step needn't look behind the previous one in its series, which has kept the same minimum gaps
// and has ended any wait.
fn Draft.first_that_binds(self, at: Size) -> Size {
  @steps[..at].find_last_where(step => step.series_id == @steps[at].series_id) else 0
}
