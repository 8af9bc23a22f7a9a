import random
import ./samples { course_of, date, seoul_studio, visit }
import ./studio { StudioError }
import ./worlds

fn booked_course() -> Course {
  Course {
    ..course_of([("laser", 3), ("facial", 1)]),
    planned: [visit("laser", "2027-01-04"), visit("laser", "2027-01-25")],
  }
}

test "attending a visit turns a planned session into a used one" {
  var course = booked_course()
  expect course.tally("laser") == Tally { bought: 3, used: 0, planned: 2, unplaced: 1 }

  course.attend(date("2027-01-04"), date("2027-01-05"))
  expect course.used == [visit("laser", "2027-01-04")]
  expect course.tally("laser") == Tally { bought: 3, used: 1, planned: 1, unplaced: 1 }
  expect course.tally("facial") == Tally { bought: 1, used: 0, planned: 0, unplaced: 1 }
}

test "attending a later visit leaves the earlier one of its kind in the plan" {
  var course = booked_course()
  course.attend(date("2027-01-25"), date("2027-01-25"))
  expect course.used == [visit("laser", "2027-01-25")]
  expect course.planned == [visit("laser", "2027-01-04")]
}

test "a visit can't be attended early, or twice" {
  var course = booked_course()
  today = date("2027-01-04")
  expect course.attend(date("2027-01-25"), today) fails :in_future(_)
  course.attend(today, today)
  expect course.attend(today, today) fails :no_visit(_)
}

test "a past visit has to be attended or missed" {
  var course = booked_course()
  course.validate(seoul_studio(), date("2027-01-04"))
  expect course.validate(seoul_studio(), date("2027-01-05")) fails CourseError.unsettled(_)

  course.missed.push(date("2027-01-04"))
  course.validate(seoul_studio(), date("2027-01-05"))
}

test "sessions that weren't bought are refused" {
  kind = each("facial", "peel")
  var course = booked_course()
  course.used = [visit(kind, "2027-01-02"), visit(kind, "2027-01-03")]
  expect course.validate(seoul_studio(), date("2027-01-04")) fails CourseError.overdrawn(_)
}

test "a kind that the studio doesn't offer is refused" {
  expect course_of([("lazer", 1)])
    .validate(seoul_studio(), date("2027-01-04")) fails StudioError.unknown_kind("lazer")
}

test "a visit or a restart that's recorded for a later day is refused" {
  today = date("2027-01-04")
  early_visit = Course { ..booked_course(), used: [visit("facial", "2027-01-05")] }
  early_restart = Course { ..booked_course(), restarted_on: date("2027-01-05") }
  expect early_visit.validate(seoul_studio(), today) fails CourseError.in_future(_)
  expect early_restart.validate(seoul_studio(), today) fails CourseError.in_future(_)
}

test "a restart after today's visit counts from tomorrow, and no later" {
  today = date("2027-01-04")
  var course = booked_course()
  course.attend(today, today)
  course.restart(today)
  expect course.restarted_on == date("2027-01-05")
  course.validate(seoul_studio(), today)

  course.restarted_on = date("2027-01-06")
  expect course.validate(seoul_studio(), today) fails CourseError.in_future(_)
}

test "a restart before today's visit doesn't lift the wait after it" {
  today = date("2027-01-04")
  var course = booked_course()
  course.restart(today)
  course.attend(today, today)
  expect course.waiting_since("laser", "laser") == today
}

test "a kind's restart lifts the waits from that kind to any, and none to it" {
  used = [visit("laser", "2027-01-04"), visit("facial", "2027-01-04")]
  var course = Course { ..course_of([("laser", 3), ("facial", 2)]), used }
  today = date(each("2027-01-04", "2027-01-20"))
  course.restart_kind("laser", today)
  course.validate(seoul_studio(), today)

  to = each("laser", "facial")
  expect course.waiting_since("laser", to) is none
  expect course.waiting_since("facial", to) == used[1].date
}

test "a kind with no used visit has nothing to lift" {
  var course = booked_course()
  course.restart_kind("laser", date("2027-01-05"))
  expect course == booked_course()
}

test "a kind's restart that's recorded for a later day is refused" {
  var course = Course { ..course_of([("laser", 3)]), used: [visit("laser", "2027-01-04")] }
  course.restart_kind("laser", date("2027-01-06"))
  expect course.validate(seoul_studio(), date("2027-01-05")) fails CourseError.in_future(_)
}

test "no restart undoes another, even if it's backdated" {
  var course = Course { ..course_of([("laser", 3)]), used: [visit("laser", "2027-02-01")] }
  for today in ["2027-02-01", each("2027-01-31", "2027-02-01", "2027-02-02")] {
    if each(true, false) {
      course.restart(date(today))
    } else {
      course.restart_kind("laser", date(today))
    }

    expect course.waiting_since("laser", "laser") is none
  }
}

test "attending, missing or releasing a fixed visit ends its fixing, and no other" {
  var course = booked_course()
  for planned in booked_course().planned + booked_course().planned { course.fix(planned) }
  expect course.fixed.size == 2

  today = date("2027-01-04")
  match each(0..3) {
    0 => course.attend(today, today)
    1 => course.miss(today)
    else => course.release(today)
  }

  expect course.fixed.keys() == [visit("laser", "2027-01-25")]
  expect course.release(today) fails :not_fixed(_)
}

fn Course.trade(edit self, from: Str, to: Str, today: Str = "2027-01-04") -> Visit? {
  @exchange(seoul_studio(), from, to, date(today)).given_up
}

test "exchanges take the session with no date, and then her visits from the last" {
  var course = booked_course()
  if each(false, true) { course.planned.reverse() }
  expect course.trade("laser", "peel") is none
  expect course.trade("laser", "facial") == visit("laser", "2027-01-25")
  expect course.trade("laser", "facial") == visit("laser", "2027-01-04")
  expect course.trade("laser", "facial") fails CourseError.none_unused("laser")

  expect course.planned.is_empty()
  expect course.sessions.keys() == ["laser", "facial", "peel"]
  expect course.sessions.values() == [0, 3, 1]
}

test "an exchange passes over a fixed visit until it's released" {
  var course = Course { ..course_of([("laser", 2)]), planned: booked_course().planned }
  last = visit("laser", "2027-01-25")
  course.fix(last)
  expect course.trade("laser", "facial") == visit("laser", "2027-01-04")
  expect course.trade("laser", "facial") fails CourseError.all_fixed("laser")

  course.release(last.date)
  expect course.trade("laser", "facial") == last
}

test "an exchange doesn't take a past visit that she may have had" {
  past = visit("laser", "2027-01-04")
  var course = Course { ..course_of([("laser", 1)]), planned: [past] }
  expect course.trade("laser", "facial", "2027-01-05") fails CourseError.unsettled(_)

  course.miss(past.date)
  expect course.trade("laser", "facial", "2027-01-05") == past
  expect course.missed == [past.date]
}

test "an exchange that's refused changes nothing" {
  before = course_of([("laser", 1), ("facial", 1 << 56)])
  var course = copy before
  expect course.trade("laser", "laser") fails CourseError.same_kind("laser")
  expect course.trade("laser", "wax") fails StudioError.unknown_kind("wax")
  expect course.trade("peel", "booster") fails CourseError.none_unused("peel")
  expect course.trade("laser", "facial") fails CourseError.too_many("facial")
  expect course == before
}

test "exchanges take the sessions that the model does, in its order, and no more" (seed: u32) {
  var world = worlds.random_world(seed), rng = random.new(seed)
  world.course.sessions["a"] += 3
  for later in 0..3 {
    for planned in worlds.random_visits(world, Int(seed) + later) {
      if world.course.tally(planned.kind).unplaced == 0 { continue }
      world.course.planned.push_unique(planned)
      if rng.chance(0.3) { world.course.fix(planned) }
      if rng.chance(0.3) { world.course.miss(planned.date) }
    }
  }

  if each(false, true) { worlds.fix_some(edit world, seed, 2) }
  var course = copy world.course
  for given_up in world.exchangeable("a") {
    expect course.exchange(world.studio, "a", "b", world.today)
      == Exchange { from: "a", to: "b", given_up }
    expect course.sessions.values().sum() == world.course.sessions.values().sum()
    course.validate(world.studio, world.today)
  }

  expect course.exchange(world.studio, "a", "b", world.today) fails CourseError(_)
  expect course.used == world.course.used
}

test "a treatment doesn't use a fixed visit's session until that's called off" {
  fixed = visit("laser", "2027-01-25")
  had = visit("laser", "2027-01-20")
  var course = Course { ..course_of([("laser", 1)]), planned: [fixed], fixed: Set.of([fixed]) }
  expect course.record(had, had.date) fails :only_fixed_to_record("laser")

  course.miss(fixed.date)
  expect course.record(had, had.date).in_place_of == fixed
}

test "recording a fixed visit ends its fixing, even if it wasn't planned yet" {
  had = visit("laser", "2027-01-20")
  var course = Course { ..course_of([("laser", 1)]), fixed: Set.of([had]) }
  if each(false, true) { course.planned.push(had) }
  expect course.record(had, had.date).in_place_of is none
  expect course == Course { ..course_of([("laser", 1)]), used: [had] }
}

test "a treatment doesn't use the session of a past visit that she may have had" {
  had = visit("laser", "2027-01-05")
  var course = Course { ..course_of([("laser", 1)]), planned: [visit("laser", "2027-01-04")] }
  expect course.record(had, had.date) fails :unsettled(_)
}
