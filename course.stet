// A client's package: what she bought, when she can't come, and where each session stands.

pub module

must only panic explicitly

import json { Json }
import time { Date }
import ./calendar { Span, Weekday }
import ./promises {
  are_restarts_made, has_true_records, is_covered, is_first_to_go, is_made_by, is_settled,
  is_since_restart, undoes_no_restart,
}
import ./studio { Kind, Studio, StudioError }

pub data Visit { date: Date, kind: Kind }

pub type Weekdays = List<Weekday> where not it.is_empty(), "can't be empty"
pub type Notice = Int where it >= 0

pub data Course {
  bought_on: Date,
  // How many sessions of each kind she bought, after any exchanges. A kind with none may be one
  // that the studio no longer offers.
  sessions: Map<Kind, Size>,
  // She can't visit during a trip, but she may still be recovering.
  trips: List<Span> = [],
  // She's neither treated nor recovering on these days.
  protected: List<Span> = [],
  // It's protected too, and the course has to finish before it.
  big_day: Date? = none,
  // She can only visit on these, or on any if it's none. She may be recovering on the others.
  weekdays: Weekdays? = none,
  // A new or moved visit is at least this many days after today.
  notice_days: Notice = 0,
  used: List<Visit> = [],
  planned: List<Visit> = [],
  // The visits whose dates she chose. Every new plan has them among its planned visits.
  fixed: Set<Visit> = Set(),
  // The days of visits that she missed or called off. They aren't offered again.
  missed: List<Date> = [],
  // A maximum gap doesn't count from a visit before this day.
  restarted_on: Date? = none,
  // Nor does it count from a visit of one of these kinds before that kind's day.
  restarted_kinds: Map<Kind, Date> = Map(),
}

pub Course is Json { is_saved = true }

pub type CourseError =
  | no_visit(Date)
  | not_fixed(Date)
  | in_future(Date)
  | unsettled(Visit)
  | overdrawn(Kind)
  | not_in_package(Kind)
  | same_kind(Kind)
  | none_unused(Kind)
  | all_fixed(Kind)
  | too_many(Kind)
  | before_purchase(date: Date, bought_on: Date)
  | day_used(Date)
  | none_to_record(Kind)
  | only_fixed_to_record(Kind)
  | early_big_day(big_day: Date, bought_on: Date)

pub CourseError is Shown {
  fn text(self) -> Text {
    match self {
      :no_visit(date) => "no visit is planned on {date}"
      :not_fixed(date) => "no visit is fixed on {date}"
      :in_future(date) => "{date} is still to come, so nothing can have happened on it"
      :unsettled(visit) => "say whether the {visit.kind} on {visit.date} was attended or missed"
      :overdrawn(kind) => "more {kind} sessions are used or planned than were bought"
      :not_in_package(kind) => "the package has no treatment called {kind}"
      :same_kind(kind) => "{kind} can only be exchanged for another kind"
      :none_unused(kind) => "she has no unused {kind} to exchange"
      :all_fixed(kind) => "every unused {kind} is fixed, so release one to exchange it"
      :too_many(kind) => "one more {kind} would be too many to count"
      :before_purchase(date, bought_on) => "{date} is before the package was bought, on {bought_on}"
      :day_used(date) => "she already has a used visit on {date}"
      :none_to_record(kind) => "she has no unused {kind} to record"
      :only_fixed_to_record(kind) =>
        "every unused {kind} is fixed, so call one off to record this one"
      :early_big_day(big_day, bought_on) =>
        "the big day, {big_day}, has to be after the day of purchase, {bought_on}"
    }
  }
}

pub data Tally { bought: Size, used: Size, planned: Size, unplaced: Size }

pub fn count_of(visits: [Visit], kind: Str) -> Size { visits.count(visit => visit.kind == kind) }

pub fn Course.bought(self, kind: Str) -> Size { @sessions.get(kind) else 0 }

pub fn Course.tally(self, kind: Str) -> Tally fails CourseError {
  spec used_count = @used.count(visit => visit.kind == kind)
  spec planned_count = @planned.count(visit => visit.kind == kind)
  claim fails == (used_count + planned_count > (@sessions.get(kind) else 0))
  claim if succeeds {
    result.used == used_count
      and result.planned == planned_count
      and result.bought == (@sessions.get(kind) else 0)
      and result.used + result.planned + result.unplaced == result.bought
  }

  bought = @bought(kind)
  used = count_of(@used, kind)
  planned = count_of(@planned, kind)
  unplaced = Size.of(bought - used - planned) else fail :overdrawn(kind)
  Tally { bought, used, planned, unplaced }
}

// Whether a maximum gap counts from this visit.
pub fn Course.starts_a_wait(self, visit: Visit) -> Bool {
  visit.date >= (@restarted_on else visit.date)
    and visit.date >= (@restarted_kinds.get(visit.kind) else visit.date)
}

// The date of the used visit from which the maximum gap between these two kinds is now running.
pub fn Course.waiting_since(self, from: Str, to: Str) -> Date? {
  latest = try @used.filter(visit => visit.kind == from).max_by(visit => visit.date)
  is_followed = @used.any(visit => visit.kind == to and visit.date > latest.date)
  if @starts_a_wait(latest) and not is_followed { latest.date } else { none }
}

// Records that she came to the visit that was planned on this date.
pub fn Course.attend(edit self, date: Date, today: Date) fails CourseError {
  claim succeeds == (date <= today and (old @planned).any(visit => visit.date == date))
  claim if fails { identical(self, old self) }
  claim identical(self, Course { ..old self, used: @used, planned: @planned, fixed: @fixed })

  // No session appears or vanishes.
  claim every kind: Kind {
    count_of(@used, kind) + count_of(@planned, kind)
      == count_of(old @used, kind) + count_of(old @planned, kind)
  }

  // The visit that leaves the plan is the one that she came to, and the others stay as they were.
  claim if succeeds {
    any at, visit in old @planned {
      visit.date == date and @used == old @used + [visit] and @planned == (old @planned).without(at)
    }
  }

  // She never loses an appointment on another day.
  claim every visit in old @planned { visit.date == date or @planned.has(visit) }

  // The visit that she came to is no longer fixed, and any other still is.
  claim if succeeds {
    every visit: Visit {
      @fixed.has(visit) == ((old @fixed).has(visit) and visit != @used[@used.size - 1])
    }
  }

  visit = @planned.first_where(planned => planned.date == date) else fail :no_visit(date)
  _ = @record(visit, today)
}

// A treatment that she had. `in_place_of` is the other visit whose session it used, if there was
// one.
pub data Recording { visit: Visit, in_place_of: Visit? }

// Records that she had this treatment. If it wasn't planned, it uses a session with no date, or
// else her latest missed visit of that kind, or else her last one that isn't fixed. So record any
// other attendance and misses first.
pub fn Course.record(edit self, visit: Visit, today: Date) -> Recording fails CourseError {
  spec was_planned = (old @planned).has(visit)
  spec dated = count_of(old @used, visit.kind) + count_of(old @planned, visit.kind)

  claim if fails { identical(self, old self) }
  claim identical(self, Course { ..old self, used: @used, planned: @planned, fixed: @fixed })
  claim if succeeds { result.visit == visit and @used == old @used + [visit] }

  // It uses its own session if it was planned, or else the first to go. The other visits stay.
  claim if succeeds {
    if result.in_place_of is some(replaced) {
      not was_planned
        and dated == @bought(visit.kind)
        and is_first_to_go(old self, visit.kind, replaced)
        and any at, other in old @planned {
          other == replaced and @planned == (old @planned).without(at)
        }
    } else if was_planned {
      any at, other in old @planned { other == visit and @planned == (old @planned).without(at) }
    } else {
      dated < @bought(visit.kind) and @planned == old @planned
    }
  }

  // It never costs her another visit that's fixed, or a past one that she may have had.
  claim if succeeds {
    every other: Visit {
      @fixed.has(other) == ((old @fixed).has(other) and other != visit)
    }
  }

  claim every other in old @planned {
    if @fixed.has(other) or (other.date < today and not @missed.has(other.date)) {
      other == visit or @planned.has(other)
    }
  }

  // Neither a gap nor the calendar stops it. One that's allowed is only refused for a fault in her
  // records, or a fixed visit of that kind.
  spec is_allowed = (old @bought_on) <= visit.date <= today
    and (old @used).all(used => used.date != visit.date)
    and count_of(old @used, visit.kind) < (old self).bought(visit.kind)
  claim if was_planned { succeeds == (visit.date <= today) } else { fails or is_allowed }
  claim if is_allowed
      and is_covered(old self, visit.kind)
      and is_settled(old @planned, @missed, today) {
    succeeds or any other in @fixed { other.kind == visit.kind }
  }

  if visit.date > today { fail :in_future(visit.date) }
  var in_place_of: Visit? = none
  if not @planned.has(visit) {
    if visit.date < @bought_on { fail :before_purchase(visit.date, @bought_on) }
    if @used.any(used => used.date == visit.date) { fail :day_used(visit.date) }
    in_place_of = @first_to_go(visit.kind, :recording(visit), today)
  }

  if @planned.find(in_place_of else visit) is some(at) { _ = @planned.remove(at) }
  @fixed.swap_remove(visit)
  @used.push(visit)
  Recording { visit, in_place_of }
}

// Records that she missed the visit on this date, or can't come to it. The visit stays in the plan
// until that's repaired, so that the repair can say where it went.
pub fn Course.miss(edit self, date: Date) fails CourseError {
  claim succeeds == @planned.any(visit => visit.date == date)
  claim identical(self, Course { ..old self, missed: @missed, fixed: @fixed })

  // That day is now missed. No earlier miss is forgotten, and no other day is taken from her.
  claim every day: Date {
    @missed.has(day) == ((old @missed).has(day) or (succeeds and day == date))
  }

  // It ends the fixing on that day, and on no other.
  claim every visit: Visit {
    @fixed.has(visit) == ((old @fixed).has(visit) and (fails or visit.date != date))
  }

  if not @planned.any(visit => visit.date == date) { fail :no_visit(date) }
  @missed.push_unique(date)
  @fixed.retain(visit => visit.date != date)
}

// Gives one of her sessions this date. The next plan has that visit, or is refused.
pub fn Course.fix(edit self, visit: Visit) {
  claim identical(self, Course { ..old self, fixed: @fixed })
  claim every other: Visit {
    @fixed.has(other) == ((old @fixed).has(other) or other == visit)
  }

  claim if (old @fixed).has(visit) { identical(self, old self) }

  @fixed.add(visit)
}

// Makes the visit that's fixed on this date an ordinary one, which the next plan may move.
pub fn Course.release(edit self, date: Date) fails CourseError {
  claim succeeds == any visit in old @fixed { visit.date == date }
  claim identical(self, Course { ..old self, fixed: @fixed })
  claim every visit: Visit {
    @fixed.has(visit) == ((old @fixed).has(visit) and visit.date != date)
  }

  if not @fixed.any(visit => visit.date == date) { fail :not_fixed(date) }
  @fixed.retain(visit => visit.date != date)
}

// One session that she traded. `given_up` is its visit, or none if it had no date.
pub data Exchange { from: Kind, to: Kind, given_up: Visit? }

// Trades one unused session for one of another kind, which has no date until the next plan. Record
// any misses first, so that she gives up a missed visit and not one that she can still come to.
pub fn Course.exchange(edit self, studio: Studio, from: Str, to: Str, today: Date) -> Exchange
    fails CourseError | StudioError {
  spec dated = count_of(old @used, from) + count_of(old @planned, from)

  claim if fails { identical(self, old self) }
  claim identical(self, Course { ..old self, sessions: @sessions, planned: @planned })

  // She has one fewer of the first kind and one more of the second, and no kind leaves her package.
  claim if succeeds {
    result.from == from and result.to == to and every kind: Kind {
      @bought(kind) == (old self).bought(kind) - Int(kind == from) + Int(kind == to)
        and @sessions.has(kind) == ((old @sessions).has(kind) or kind == to)
    }
  }

  // She only gives up a visit if every session of that kind has a date. The others stay.
  claim if succeeds {
    if result.given_up is some(given_up) {
      dated == (old self).bought(from)
        and is_first_to_go(old self, from, given_up)
        and any at, visit in old @planned {
          visit == given_up and @planned == (old @planned).without(at)
        }
    } else {
      dated < (old self).bought(from) and @planned == old @planned
    }
  }

  // It never changes how many sessions she has in all, or takes one that she has used or fixed.
  claim @sessions.values().sum() == (old @sessions).values().sum()
  claim every kind: Kind { is_covered(self, kind) or not is_covered(old self, kind) }
  claim if succeeds {
    count_of(@used, from) + @fixed.count(visit => visit.kind == from) <= @bought(from)
  }

  // She never loses a fixed visit, or a past one that she may have had.
  claim every visit in old @planned {
    if @fixed.has(visit) or (visit.date < today and not @missed.has(visit.date)) {
      @planned.has(visit)
    }
  }

  // One that's allowed is only refused for a fault in her records, a count that can't grow, or a
  // fixed visit of that kind.
  spec is_allowed = from != to
    and studio.recovery_days.has(to)
    and count_of(old @used, from) < (old self).bought(from)
  claim if succeeds { is_allowed }
  claim if is_allowed and is_covered(old self, from) and is_settled(old @planned, @missed, today) {
    succeeds or @bought(to) == 1 << 56 or any visit in @fixed { visit.kind == from }
  }

  if from == to { fail CourseError.same_kind(from) }
  studio.validate_kind(to)
  one_more = Size.of(@bought(to) + 1) else fail CourseError.too_many(to)
  given_up = @first_to_go(from, :exchange, today)

  @sessions[from] = @bought(from) - 1
  @sessions[to] = one_more
  if given_up is some(visit) {
    _ = @planned.remove(@planned.find(visit) else panic("it was chosen from the plan"))
  }

  Exchange { from, to, given_up }
}

// What one of her unused sessions is wanted for. Both choose it alike, but each is refused in its
// own words.
type Purpose = exchange | recording(Visit)

table none_unused_for(purpose: Purpose, kind: Str) -> CourseError {
  :exchange     | _ => :none_unused(kind)
  :recording(_) | _ => :none_to_record(kind)
}

table all_fixed_for(purpose: Purpose, kind: Str) -> CourseError {
  :exchange     | _ => :all_fixed(kind)
  :recording(_) | _ => :only_fixed_to_record(kind)
}

// Chooses the session that goes to an exchange, or to a treatment that wasn't planned. Returns its
// visit, or none if it has no date.
fn Course.first_to_go(self, kind: Str, purpose: Purpose, today: Date) -> Visit? fails CourseError {
  tally = @tally(kind)
  unused = tally.bought - tally.used
  if unused == 0 { fail none_unused_for(purpose, kind) }

  // A session is kept for each fixed visit, even before it's planned. Only that visit may use it.
  var reserved = @fixed.count(visit => visit.kind == kind)
  if purpose is :recording(had) and @fixed.has(had) { reserved -= 1 }
  if unused <= reserved { fail all_fixed_for(purpose, kind) }
  if tally.unplaced > 0 { return none }

  movable = @planned.filter(visit => visit.kind == kind and not @fixed.has(visit))
  last = movable.max_by(visit => visit.date) else fail all_fixed_for(purpose, kind)
  if movable.filter(visit => @missed.has(visit.date)).max_by(visit => visit.date) is some(missed) {
    return missed
  }

  if last.date < today { fail :unsettled(last) }  // She may have had it.
  last
}

// Lifts the maximum gaps that run from the visits she has had, so that the course can go on.
pub fn Course.restart(edit self, today: Date) {
  claim identical(self, Course { ..old self, restarted_on: @restarted_on })

  // No visit that she's had still limits how late another may be. `later` is that other's date. It
  // leaves out only a visit on the calendar's last day, which no restart can be dated after.
  claim every visit in @used {
    every later: Date {
      if visit.date <= today and visit.date < later { not is_since_restart(self, visit) }
    }
  }

  claim undoes_no_restart(old self, self)

  // The course can be planned straight away, and `plan` claims that later waits count again.
  claim if @used.all(visit => visit.date <= today) {
    is_made_by(self, @restarted_on else today, today)
  }

  @restarted_on = next_restart(@used, @restarted_on, today)
}

// Lifts just the maximum gaps that run from the visits of this kind that she has had, to any kind.
pub fn Course.restart_kind(edit self, kind: Str, today: Date) fails CourseError {
  claim succeeds == @sessions.has(kind)
  claim identical(self, Course { ..old self, restarted_kinds: @restarted_kinds })
  claim if fails or not @used.any(visit => visit.kind == kind) { identical(self, old self) }

  // No visit of this kind that she's had still limits how late another may be. As in `restart`,
  // `later` leaves out only a visit on the calendar's last day.
  claim if succeeds {
    every visit in @used {
      every later: Date {
        if visit.kind == kind and visit.date <= today and visit.date < later {
          not is_since_restart(self, visit)
        }
      }
    }
  }

  // It never costs her the maximum gap after another kind, or after a visit that she's yet to have.
  claim every visit: Visit {
    if visit.kind != kind {
      is_since_restart(self, visit) == is_since_restart(old self, visit)
    }
  }

  claim every visit: Visit {
    if visit.date >= today and @used.all(had => had.kind != kind or had.date < visit.date) {
      is_since_restart(self, visit) or not is_since_restart(old self, visit)
    }
  }

  // It undoes no other restart, and the course can be planned straight away.
  claim undoes_no_restart(old self, self)
  claim if are_restarts_made(old self, today) { are_restarts_made(self, today) }

  if not @sessions.has(kind) { fail :not_in_package(kind) }
  visits = @used.filter(visit => visit.kind == kind)
  if visits.is_empty() { return }  // A date would lift the gap after a visit that's entered late.
  @restarted_kinds[kind] = next_restart(visits, @restarted_kinds.get(kind), today)
}

// A restart that's backdated mustn't bring back a gap that the last one lifted.
fn next_restart(visits: [Visit], last: Date?, today: Date) -> Date {
  if last is some(date) and visits.any(visit => today < visit.date < date) { return date }
  restart_day(visits, today)
}

// There's one session a day, so if she's had today's, the course goes on from tomorrow. The last
// day of the calendar has no tomorrow, and so no wait to lift.
fn restart_day(visits: [Visit], today: Date) -> Date {
  claim every later: Date {
    if later > today { later >= result }
  }

  if visits.any(visit => visit.date == today) { today.plus_days(1) else today } else { today }
}

// Refuses a course that can't be planned safely from today. A past visit that's still only planned
// isn't taken as missed: if she did have it, the next one could be booked too soon after.
pub fn Course.validate(self, studio: Studio, today: Date) fails CourseError | StudioError {
  claim succeeds == (has_true_records(studio, self, today) and is_settled(@planned, @missed, today))

  // That can only be a slip, and planning would drop all of her visits.
  if @big_day is some(big_day) and big_day <= @bought_on {
    fail CourseError.early_big_day(big_day, @bought_on)
  }

  for kind, bought in @sessions {
    if bought > 0 { studio.validate_kind(kind) }
  }

  for visit in @planned {
    _ = @tally(visit.kind)
    if visit.date < today and not @missed.has(visit.date) { fail CourseError.unsettled(visit) }
  }

  for visit in @used {
    _ = @tally(visit.kind)
    if visit.date > today { fail CourseError.in_future(visit.date) }
  }

  @validate_restarts(today)
}

fn Course.validate_restarts(self, today: Date) fails CourseError {
  claim succeeds == are_restarts_made(self, today)

  latest = restart_day(@used, today)
  if @restarted_on is some(date) and date > latest { fail CourseError.in_future(date) }
  for _, date in @restarted_kinds {
    if date > latest { fail CourseError.in_future(date) }
  }
}
