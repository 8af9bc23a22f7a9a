// Dates as the studio and its clients give them.

pub module

must only panic explicitly

import json { Json }
import time { Date }

// The upper limit is the length of the calendar, which has the years 0 to 9999.
pub type Days = Int where 0 <= it <= 3_652_425
pub type PositiveDays = Days where it >= 1

pub type Weekday = monday | tuesday | wednesday | thursday | friday | saturday | sunday

pub Weekday is Json

pub fn weekday_of(date: Date) -> Weekday {
  claim Int(result) + 1 == date.weekday()  // That counts from 1 for Monday.

  Weekday.all[date.weekday() - 1]
}

// A run of days that includes both ends. It's written as 2027-02-06..2027-02-09, or as one date.
pub data Span { first: Date, last: Date } where first <= last

pub Span is Shown, FromText {
  misfit = "must be a date, or two in order as in 2027-02-06..2027-02-09"

  fn text(self) -> Text {
    if @first == @last { "{@first}" } else { "{@first}..{@last}" }
  }

  fn read(text: Str) -> Span? {
    (start, end) = text.cut_text("..")
    first = try Date.read(start)
    last = try Date.read(end else start)
    if first <= last { Span { first, last } } else { none }
  }
}

pub fn Span.has(self, date: Date) -> Bool { @first <= date <= @last }

// Whether any day from `date` to `days_after` days later is in the span.
pub fn Span.is_touched(self, date: Date, days_after: Days) -> Bool {
  time.days_between(date, @first) <= days_after and date <= @last
}
