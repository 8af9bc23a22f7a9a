// A slow, plain planner, which tries every kind on every day. It's written from NOTES.md and
// README.md, and calls none of the library's code. worlds.tests draws the courses to try it on.
import time { Date }
import ./calendar { Span, Weekday }
import ./course { Course, Visit }
import ./studio { Gap, Studio }
import ./worlds

pub data World { studio: Studio, course: Course, today: Date }

// Day 0 is a Monday.
pub fn day(number: Int) -> Date { Date.from_day_number(20_822 + number) }

pub fn number_of(date: Date) -> Int { date.day_number() - 20_822 }

expect day(0) == Date { year: 2027, month: 1, day: 4 }

fn is_in(spans: [Span], number: Int) -> Bool {
  spans.any(span => number_of(span.first) <= number <= number_of(span.last))
}

fn World.recovery(self, kind: Str) -> Int { @studio.recovery_days.get(kind) else panic("a kind") }

fn World.listed(self, from: Str, to: Str) -> Gap? {
  @studio.gaps.first_where(gap => gap.from == from and gap.to == to)
}

pub fn World.is_free(self, visit: Visit) -> Bool {
  number = number_of(visit.date)
  bought = number_of(@course.bought_on)
  for healing in number..=number + @recovery(visit.kind) {
    if is_in(@course.protected, healing) { return false }
    if @course.big_day is some(big_day) and healing >= number_of(big_day) { return false }
  }

  number >= number_of(@today)
    and bought <= number < bought + @studio.validity_days
    and not @studio.closed_weekdays.has(Weekday.all[number % 7])
    and not is_in(@studio.closed + @course.trips, number)
    and not @course.missed.has(visit.date)
    and @suits_her(visit)
}

fn World.suits_her(self, visit: Visit) -> Bool {
  number = number_of(visit.date)
  if @course.fixed.has(visit) { return true }
  if @course.weekdays is some(hers) and not hers.has(Weekday.all[number % 7]) { return false }
  @course.planned.has(visit) or number - number_of(@today) >= @course.notice_days
}

// Whether a visit may come after all of these, which include the used ones.
fn World.may_follow(self, before: [Visit], visit: Visit) -> Bool {
  bought = @course.sessions.get(visit.kind) else 0
  if before.count(earlier => earlier.kind == visit.kind) >= bought { return false }
  @is_free(visit) and @keeps_gaps(before, visit)
}

fn World.keeps_gaps(self, before: [Visit], visit: Visit) -> Bool {
  for earlier in before {
    days = number_of(visit.date) - number_of(earlier.date)
    gap = @listed(earlier.kind, visit.kind) else {
      if days <= @recovery(earlier.kind) { return false }
      if days < (@listed(visit.kind, earlier.kind)?.min_days else 0) { return false }
      continue
    }

    if days < gap.min_days { return false }
    is_nearest = not before.any(other => {
      other.date > earlier.date and (other.kind == gap.from or other.kind == gap.to)
    })

    if is_nearest and not @is_forgiven(earlier) and days > (gap.max_days else days) { return false }
  }

  true
}

fn World.is_forgiven(self, earlier: Visit) -> Bool {
  restarts = [@course.restarted_on, @course.restarted_kinds.get(earlier.kind)]
  restarts.any(restart => restart is some(date) and earlier.date < date)
}

pub fn World.allows(self, planned: [Visit]) -> Bool {
  @course.fixed.all(visit => planned.has(visit))
    and every at, visit in planned { @may_follow(@course.used + planned[..at], visit) }
}

// How many sessions a plan places, and then how many of the old visits it keeps.
pub fn World.score(self, planned: [Visit]) -> (Int, Int) {
  (planned.size, planned.count(visit => @course.planned.has(visit)))
}

// Every better plan that differs from this one in a single visit. It has one more, on any day, or
// has one back on an old date.
pub fn World.simple_gains(self, planned: [Visit]) -> List<List<Visit>> {
  var plans = List<List<Visit>>()
  for number in number_of(@today)..number_of(@course.bought_on) + @studio.validity_days {
    for kind, _ in @course.sessions { plans.push(planned + [Visit { date: day(number), kind }]) }
  }

  for lost in @course.planned.filter(visit => not planned.has(visit)) {
    for moved in planned.filter(
      visit => visit.kind == lost.kind and not @course.planned.has(visit)
    ) {
      plans.push(planned.filter(visit => visit != moved) + [lost])
    }
  }

  plans.map(plan => plan.sorted_by(visit => visit.date)).filter(plan => @allows(plan))
}

// All that plans can come to. A key has the sessions placed of each kind, in the course's order,
// and its value is the most old visits that such a plan keeps.
pub type Outcomes = Map<List<Int>, Int>

// The best score of any plan, and the most sessions of each kind that any plan places.
pub data Limits { has_a_plan: Bool, score: (Int, Int), most: Map<Text, Int> }

pub fn World.limits(self) -> Limits {
  outcomes = @outcomes()
  var limits = Limits { has_a_plan: not outcomes.is_empty(), score: (0, 0), most: Map() }
  for placed, kept in outcomes {
    limits.score = max(limits.score, (placed.sum(), kept))
    for at, kind in @course.sessions.keys() {
      limits.most[kind] = max(placed[at], limits.most.get(kind) else 0)
    }
  }

  limits
}

// The most sessions of a kind that would fit if no other were left, and if the only maximum gaps
// were its own and those from these kinds.
pub fn World.most_alone(self, kind: Str, bound_by: [Text]) -> Int {
  var alone = copy self
  for other, _ in @course.sessions {
    if other != kind {
      alone.course.sessions[other] = @course.used.count(used => used.kind == other)
    }
  }

  for edit gap in alone.studio.gaps {
    if gap.from != kind and not bound_by.has(gap.from) { gap.max_days = none }
  }

  alone.limits().most[kind]
}

// The same world, with no maximum gap running from any used visit.
pub fn World.restarted(self) -> World {
  days_after = @course.used.map(visit => day(number_of(visit.date) + 1))
  World { ..self, course: Course { ..@course, restarted_on: days_after.max() } }
}

// The same world, if she could come on any weekday and without notice.
pub fn World.on_any_day(self) -> World {
  World {
    ..self,
    course: Course { ..@course, weekdays: Weekday.all.map(each => each), notice_days: 0 },
  }
}

pub fn World.released(self) -> World {
  World { ..self, course: Course { ..@course, fixed: Set() } }
}

// From now on, no maximum gap runs from a used visit of this kind.
pub fn World.forgive(edit self, kind: Str) {
  for visit in @course.used.sorted_by(visit => visit.date) {
    if visit.kind == kind {
      @course.restarted_kinds[kind] = day(number_of(visit.date) + 1)
    }
  }
}

// Her unused sessions of a kind, in the order that exchanges take them. One with no date is none.
pub fn World.exchangeable(self, kind: Str) -> List<Visit?> {
  dated = (@course.used + @course.planned).count(visit => visit.kind == kind)
  var sessions = List<Visit?>.filled((@course.sessions.get(kind) else 0) - dated, none)
  for is_missed in [true, false] {
    for visit in @course.planned.sorted_by(visit => -number_of(visit.date)) {
      if visit.kind != kind or @course.fixed.has(visit) { continue }
      if @course.missed.has(visit.date) == is_missed { sessions.push(visit) }
    }
  }

  // A visit that's fixed but not yet planned needs one of them.
  for visit in @course.fixed {
    if visit.kind == kind and not @course.planned.has(visit) { _ = sessions.pop() }
  }

  sessions
}

// The world once she has had this visit, or none if it can't be recorded.
pub fn World.after_having(self, visit: Visit) -> World? {
  if visit.date > @today { return none }
  var after = copy self, session: Visit? = visit
  after.course.fixed.swap_remove(visit)
  if not @course.planned.has(visit) {
    if visit.date < @course.bought_on { return none }
    if @course.used.any(used => used.date == visit.date) { return none }
    sessions = after.exchangeable(visit.kind)
    if sessions.is_empty() { return none }
    session = sessions[0]
  }

  after.course.planned.retain(planned => planned != session)
  after.course.used.push(visit)
  after
}

// Whether a maximum gap is running from this used visit to the next one of a kind.
pub fn World.waits_after(self, used: Visit, kind: Str) -> Bool {
  gap = @listed(used.kind, kind) else return false
  latest = latest_of(@course.used)
  latest.has(used) and @last_day(latest, gap) is not none
}

// Two visits, and the studio's limit on the days between them.
pub data Pair { earlier: Visit, later: Visit, limit: Int }

pub fn Pair.days(self) -> Int { number_of(@later.date) - number_of(@earlier.date) }

// Every wait in this plan that's longer than a maximum gap, whatever has been restarted.
pub fn World.long_waits(self, planned: [Visit]) -> List<Pair> {
  var pairs = List<Pair>()
  for at, later in planned {
    latest = latest_of(@course.used + planned[..at])
    for earlier in latest.sorted_by(visit => visit.date) {
      limit = @listed(earlier.kind, later.kind)?.max_days else continue
      is_ended = latest.any(visit => visit.kind == later.kind and visit.date > earlier.date)
      pair = Pair { earlier, later, limit }
      if pair.days() > limit and not is_ended { pairs.push_unique(pair) }
    }
  }

  pairs
}

// Every two used visits of which the later couldn't have been planned so soon after the earlier.
pub fn World.close_pairs(self) -> List<Pair> {
  days = @course.used.sorted_by(visit => visit.date).group_by(visit => visit.date).values()
  var pairs = List<Pair>()
  for last, later_day in days {
    for first, earlier_day in days[..=last] {
      for at, later in later_day {
        for earlier in if first == last { earlier_day[..at] } else { earlier_day[..] } {
          soonest = @first_day([earlier], later.kind)
          if number_of(later.date) < soonest {
            pairs.push(Pair { earlier, later, limit: soonest - number_of(earlier.date) })
          }
        }
      }
    }
  }

  pairs
}

// A long series has too many plans to list. But only the latest visit of each kind bears on what
// may follow, so plans that end alike go forward together, a day at a time.
data Ending { latest: List<Visit>, outcomes: Outcomes }

fn World.outcomes(self) -> Outcomes {
  nothing = Outcomes.of_pairs([(List.filled(@course.sessions.size, 0), 0)])
  var endings: List<Ending> = [Ending { latest: latest_of(@course.used), outcomes: nothing }]
  if not @course.fixed.all(visit => @is_free(visit)) { return Outcomes() }
  for number in number_of(@today)..number_of(@course.bought_on) + @studio.validity_days {
    fixed = @course.fixed.filter(visit => visit.date == day(number))
    var next = List<Ending>()
    for at, kind in @course.sessions.keys() {
      visit = Visit { date: day(number), kind }
      if @is_free(visit) and fixed.all(other => other == visit) {
        next.append(endings.filter_map(ending => @after(ending, at, visit)))
      }
    }

    if not fixed.is_empty() { endings.clear() }
    endings = @merged(endings + next, number + 1)
  }

  var outcomes = Outcomes()
  for ending in endings { add_outcomes(edit outcomes, ending.outcomes) }
  outcomes
}

// The plans that can go on with this visit, whose kind is at this position in the course.
fn World.after(self, ending: Ending, at: Size, visit: Visit) -> Ending? {
  if not @keeps_gaps(ending.latest, visit) { return none }
  bought = @course.sessions.get(visit.kind) else 0
  left = bought - @course.used.count(used => used.kind == visit.kind)
  is_old = @course.planned.has(visit)
  var outcomes = Outcomes()
  for placed, kept in ending.outcomes {
    if placed[at] == left { continue }
    var more = copy placed
    more[at] += 1
    outcomes[more] = kept + Int(is_old)
  }

  if outcomes.is_empty() { return none }
  Ending { latest: latest_of(ending.latest + [visit]), outcomes }
}

fn latest_of(visits: [Visit]) -> List<Visit> {
  visits.filter(
    visit => not visits.any(other => other.kind == visit.kind and other.date > visit.date)
  )
}

// Endings are alike if, from this day on, each kind has to wait as long in both, and each maximum
// gap runs out at the same time.
fn World.merged(self, take endings: List<Ending>, number: Int) -> List<Ending> {
  var alike = Map<(List<Int>, List<Int?>), Ending>()
  for ending in take endings {
    ready = @course.sessions.map((kind, _) => max(@first_day(ending.latest, kind), number))
    due = @studio.gaps.map(gap => @last_day(ending.latest, gap).map(last => max(last, number - 1)))
    if edit alike.get((ready, due)) is some(first) {
      add_outcomes(edit first.outcomes, ending.outcomes)
    } else {
      alike[(ready, due)] = ending
    }
  }

  alike.values()
}

fn World.first_day(self, latest: [Visit], kind: Str) -> Int {
  days = latest.map(earlier => {
    unlisted = max(@recovery(earlier.kind) + 1, @listed(kind, earlier.kind)?.min_days else 0)
    number_of(earlier.date) + (@listed(earlier.kind, kind)?.min_days else unlisted)
  })

  days.max() else 0
}

fn World.last_day(self, latest: [Visit], gap: Gap) -> Int? {
  most = try gap.max_days
  earlier = try latest.first_where(visit => visit.kind == gap.from)
  if latest.any(visit => visit.kind == gap.to and visit.date > earlier.date) { return none }
  if @is_forgiven(earlier) { return none }
  number_of(earlier.date) + most
}

fn add_outcomes(edit outcomes: Outcomes, others: Outcomes) {
  for placed, kept in others { outcomes[placed] = max(kept, outcomes.get(placed) else 0) }
}

test "merging the plans that end alike gives the outcomes of listing them all" (seed: u32) {
  world = worlds.booked_world(seed, most_fixed: each(0, 2))
  var listed = Outcomes()
  for planned in world.all_plans().filter(planned => world.allows(planned)) {
    placed = worlds.kinds.map(kind => Int(planned.count(visit => visit.kind == kind)))
    listed[placed] = max(world.score(planned).1, listed.get(placed) else 0)
  }

  expect world.outcomes() == listed
}

// This is only for small worlds.
fn World.all_plans(self) -> List<List<Visit>> {
  var plans: List<List<Visit>> = [[]]
  for number in 0..worlds.days_in_world {
    for at in 0..plans.size {
      for kind in worlds.kinds {
        visit = Visit { date: day(number), kind }
        if @may_follow(@course.used + plans[at], visit) { plans.push(plans[at] + [visit]) }
      }
    }
  }

  plans
}
