// A course as the search sees it. Each kind is a series, each visit is a slot, and days count from
// the first one that can be booked.

import time { Date, days_between }
import ./course { Course, Visit, count_of }
import ./rules
import ./studio { Kind, Studio }

// The sessions of one kind.
pub data Series {
  kind: Kind,
  // The sessions that aren't used yet, but no more than there are days.
  left: Size,
  // For each day, the first one from then on that the calendar, her diary and the minimum gaps
  // around her used and fixed visits allow.
  next_free: List<Int?>,
  // The days of the old plan's visits that are still free, and of the fixed ones, in order.
  booked: List<Int>,
  // How this kind may follow each series.
  after: List<GapRule>,
}

// The position of a series in the board's list.
pub type SeriesId = Size

// The days that there may be from a visit of one series to a later one of another, or of the same.
pub data GapRule {
  min: Int,
  // It binds only the nearest pair: two visits with none of either series between them.
  max: Int?,
  // The last day that a maximum gap from a used visit allows. It lapses with the first planned
  // visit of either kind.
  due: Int?,
}

// A visit, by its day and its series.
pub data Slot { day: Int, series_id: SeriesId }

// No plan may place fewer sessions of this series. It's for asking whether that many could fit.
pub data Quota { series_id: SeriesId, least: Size }

pub data Board {
  start: Date,
  days: Size,
  series: List<Series>,
  // The visits that every plan has to have, in order.
  fixed: List<Slot>,
  quota: Quota? = none,
  // A plan scores this for each session that it places, and 1 more for each visit that it doesn't
  // move. It's enough that one more session outweighs any number of moves.
  session_worth: Int,
}

// The course and its fixed visits have to be valid for this studio and this day.
pub fn Board.new(studio: Studio, course: Course, today: Date) -> Board {
  start = max(today, course.bought_on)
  kinds = course.sessions.keys().filter(kind => course.bought(kind) > 0)
  days = days_worth_trying(studio, course, kinds, start, today)
  fixed = course.fixed.map(visit => Slot {
    day: days_between(start, visit.date),
    series_id: kinds.find(visit.kind) else panic("it was bought"),
  })

  booked = course.planned.filter(visit => not course.fixed.has(visit)) + course.fixed.keys()
  var board = Board {
    start,
    days,
    series: [],
    fixed: fixed.sorted_by(slot => slot.day),
    session_worth: booked.size + 1,
  }

  for kind in kinds {
    next_free = next_free_days(board, studio, course, kind, today)
    booked_days =
      booked.filter(visit => visit.kind == kind).map(visit => days_between(start, visit.date))
    board.series.push(Series {
      kind,
      left: min(course.bought(kind) - count_of(course.used, kind), days),
      next_free,
      booked: booked_days.filter(day => 0 <= day < days and next_free[day] == day).sorted(),
      after: kinds.map(earlier => gap_rule(studio, course, start, earlier, kind)),
    })
  }

  board
}

pub fn Board.date_of(self, day: Int) -> Date {
  @start.plus_days(day) else panic("a board ends within the calendar")
}

pub fn Board.visit_in(self, slot: Slot) -> Visit {
  Visit { date: @date_of(slot.day), kind: @series[slot.series_id].kind }
}

// The slots that a plan scores for keeping, in order. They're the old plan's that are still free,
// and the fixed ones, even if those were never planned.
pub fn Board.booked_slots(self) -> List<Slot> {
  var slots = List<Slot>()
  for series_id, series in @series {
    slots.extend(series.booked.map(day => Slot { day, series_id }))
  }

  slots.sorted_by(slot => slot.day)
}

pub fn Board.is_booked(self, slot: Slot) -> Bool { @series[slot.series_id].booked.has(slot.day) }

pub fn Board.score(self, slots: [Slot]) -> Int {
  slots.size * @session_worth + slots.count(slot => @is_booked(slot))
}

// Whether a maximum gap is running from any used visit.
pub fn Board.has_a_wait_running(self) -> Bool {
  @series.any(series => series.after.any(rule => rule.due is not none))
}

// The board for finding any plan at all, without the old plan or the sessions that are of no help.
// A visit can only help to keep a fixed one by shortening or ending a wait that has a maximum.
pub fn Board.bare(self) -> Board {
  var bare = copy self
  for series_id, series in @series {
    fixed_days = @fixed.filter(slot => slot.series_id == series_id).map(slot => slot.day)
    may_help = if fixed_days.is_empty() {
      any at, other in @series { at != series_id and other.after[series_id].due is not none }
    } else {
      series.after.any(rule => rule.max is not none)
        or @series.any(other => other.after[series_id].max is not none)
    }

    if not may_help and @quota?.series_id != series_id {
      bare.series[series_id].left = fixed_days.size
    }

    bare.series[series_id].booked = fixed_days
  }

  bare
}

pub fn Series.free_from(self, day: Int) -> Int? {
  if day < @next_free.size { @next_free[day] } else { none }
}

// A package may be valid for centuries. But once her notice and the dates that anyone named are
// past, every week is alike, so a plan gains nothing by waiting a week more than the longest
// minimum gap.
fn days_worth_trying(
  studio: Studio,
  course: Course,
  kinds: [Kind],
  start: Date,
  today: Date,
) -> Size {
  last_date = Date { year: 9999, month: 12, day: 31 }
  valid_days = studio.validity_days - days_between(course.bought_on, start)
  days_to_end = if course.big_day is some(big_day) {
    days_between(start, big_day)
  } else {
    days_between(start, last_date) + 1
  }

  days = max(min(valid_days, days_to_end), 0)

  var named = (studio.closed + course.trips + course.protected).map(span => span.last)
  named.extend(course.missed + (course.planned + course.fixed.keys()).map(visit => visit.date))
  notice_left = min(course.notice_days - days_between(today, start), days)
  irregular_days = max(max(days_between(start, named.max() else start), notice_left), 0)

  var longest_gap = 0, sessions = 0
  for from in kinds {
    sessions += min(course.bought(from), days)
    for to in kinds { longest_gap = max(longest_gap, studio.min_gap(from, to)) }
  }

  min(days, irregular_days + (sessions + 1) * (longest_gap + 7))
}

fn next_free_days(
  board: Board,
  studio: Studio,
  course: Course,
  kind: Str,
  today: Date,
) -> List<Int?> {
  var first_day = 0
  for used in course.used {
    first_day =
      max(first_day, days_between(board.start, used.date) + studio.min_gap(used.kind, kind))
  }

  var is_too_near = List.filled(board.days, false)
  for fixed in course.fixed {
    on = days_between(board.start, fixed.date)
    first = max(on - studio.min_gap(kind, fixed.kind) + 1, 0)
    for day in first..min(on + studio.min_gap(fixed.kind, kind), board.days) {
      if day != on or fixed.kind != kind { is_too_near[day] = true }
    }
  }

  var next_free = List<Int?>.filled(board.days, none), next: Int? = none
  for day in reverse 0..board.days {
    visit = Visit { date: board.date_of(day), kind }
    if day >= first_day
        and not is_too_near[day]
        and rules.can_book(studio, course, visit, today)
        and rules.suits_her(course, visit, today) {
      next = day
    }

    next_free[day] = next
  }

  next_free
}

fn gap_rule(studio: Studio, course: Course, start: Date, from: Str, to: Str) -> GapRule {
  max_gap = studio.max_gap(from, to)
  var due: Int? = none
  if max_gap is some(days) and course.waiting_since(from, to) is some(date) {
    due = days_between(start, date) + days
  }

  GapRule { min: studio.min_gap(from, to), max: max_gap, due }
}
