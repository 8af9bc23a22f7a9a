// What the studio supplies: its treatments, the gaps between them, and when it's closed.

pub module

must only panic explicitly

import json { Json }
import time { Date }
import ./calendar { Days, PositiveDays, Span, Weekday, weekday_of }
import ./promises

// The name of a kind of treatment, such as "laser".
pub type Kind = Text

// The days from a treatment of one kind to a later one. Monday to the next Monday is 7.
pub data Gap { from: Kind, to: Kind, min_days: PositiveDays, max_days: PositiveDays? = none }
  where min_days <= (max_days else min_days), "max_days is below min_days"

pub data Studio {
  // Every kind on offer, with the days that it takes to recover, after the day of the visit.
  recovery_days: Map<Kind, Days>,
  gaps: List<Gap> = [],
  closed_weekdays: List<Weekday> = [],
  closed: List<Span> = [],
  // How long a package lasts. The day that it's bought is the first.
  validity_days: PositiveDays,
}

pub Studio is Json

pub type StudioError = unknown_kind(Kind) | repeated_gap(from: Kind, to: Kind)

pub StudioError is Shown {
  fn text(self) -> Text {
    match self {
      :unknown_kind(kind) => "the studio has no treatment called {kind}"
      :repeated_gap(from, to) => "the gap from {from} to {to} is given twice"
    }
  }
}

// Refuses a gap that would otherwise be ignored, such as one for a misspelled kind.
pub fn Studio.validate(self) fails StudioError {
  claim succeeds == promises.has_clear_gaps(self)

  for at, gap in @gaps {
    @validate_kind(gap.from)
    @validate_kind(gap.to)
    if @gaps[..at].any(other => other.from == gap.from and other.to == gap.to) {
      fail :repeated_gap(gap.from, gap.to)
    }
  }
}

pub fn Studio.validate_kind(self, kind: Str) fails StudioError {
  if not @recovery_days.has(kind) { fail :unknown_kind(kind) }
}

pub fn Studio.is_open(self, date: Date) -> Bool {
  not @closed_weekdays.has(weekday_of(date)) and not @closed.any(span => span.has(date))
}

internal fn Studio.recovery(self, kind: Str) -> Days {
  @recovery_days.get(kind) else panic("kinds are validated before they're looked up")
}

// Where the studio lists no gap in this direction, the client has to have recovered, and the
// minimum for the other direction applies too, so that swapping two visits can't get around it.
internal fn Studio.min_gap(self, from: Str, to: Str) -> Int {
  if @listed_gap(from, to) is some(gap) { return gap.min_days }
  recovered = @recovery(from) + 1
  if @listed_gap(to, from) is some(opposite) {
    max(recovered, opposite.min_days)
  } else {
    recovered
  }
}

pub fn Studio.max_gap(self, from: Str, to: Str) -> PositiveDays? {
  (try @listed_gap(from, to)).max_days
}

fn Studio.listed_gap(self, from: Str, to: Str) -> read Gap? {
  @gaps.first_where(gap => gap.from == from and gap.to == to)
}
