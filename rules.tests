import ./samples { course_of, date, seoul_studio, span, visit }
import ./worlds

fn package() -> Course { course_of([("laser", 3), ("peel", 2), ("facial", 3)]) }

fn allows(course: Course, planned: [Visit], studio: Studio = seoul_studio()) -> Bool {
  is_sound(studio, Course { ..course, planned: copy planned }, date("2027-01-05"))
}

test "a minimum gap holds across a visit in between" {
  laser = visit("laser", "2027-01-05")
  facial = visit("facial", "2027-01-08")
  expect not allows(package(), [laser, facial, visit("peel", "2027-01-18")])
  expect allows(package(), [laser, facial, visit("peel", "2027-01-19")])
}

test "a minimum gap holds from a used visit, and in the direction that isn't listed" {
  course = Course { ..package(), used: [visit("peel", "2027-01-04")] }
  expect not allows(course, [visit("laser", "2027-01-16")])
  expect allows(course, [visit("laser", "2027-01-18")])
  expect not allows(course, [visit("facial", "2027-01-08")])
  expect allows(course, [visit("facial", "2027-01-09")])
}

test "visits on one day, or out of order, are refused" {
  facial = visit("facial", "2027-02-01")
  expect not allows(package(), [facial, visit("peel", each("2027-02-01", "2027-01-05"))])
}

test "used visits that broke a rule don't spoil the plan" {
  used = [visit("laser", "2027-01-04"), visit("peel", "2027-01-04")]
  expect allows(Course { ..package(), used }, [visit("laser", "2027-01-25")])
}

test "a maximum gap runs to the next of that kind, across other kinds" {
  first = visit("laser", "2027-01-05")
  facial = visit("facial", "2027-02-01")
  expect not allows(package(), [first, facial, visit("laser", "2027-02-20")])
  expect allows(package(), [first, visit("laser", "2027-02-19"), visit("laser", "2027-04-05")])
}

test "a maximum between two kinds binds only the nearest pair" {
  var studio = seoul_studio()
  studio.gaps.push(Gap { from: "peel", to: "facial", min_days: 2, max_days: 5 })
  peels = [visit("peel", "2027-01-05"), visit("peel", "2027-01-27")]
  last = visit("facial", "2027-03-02")
  expect allows(package(), peels + [visit("facial", "2027-02-01"), last], studio)
  expect not allows(package(), peels + [visit("facial", "2027-02-02"), last], studio)
}

test "a restart lifts the maximum from earlier visits, but not the minimum" {
  var course = Course { ..package(), used: [visit("laser", "2027-01-04")] }
  expect not allows(course, [visit("laser", "2027-03-02")])

  course.restarted_on = date("2027-01-05")
  expect allows(course, [visit("laser", "2027-03-02")])
  expect not allows(course, [visit("laser", "2027-01-23")])
}

test "the last day of recovery can't be a protected day or the big day" {
  course = each(
    Course { ..package(), protected: [span("2027-01-20")] },
    Course { ..package(), big_day: date("2027-01-20") },
  )

  expect allows(course, [visit("laser", "2027-01-14")])
  expect not allows(course, [visit("laser", "2027-01-15")])
  expect not allows(course, [visit("facial", "2027-01-20")])
  expect allows(course, [visit("facial", "2027-01-21")]) == (course.big_day is none)
}

test "she can recover on a trip, but not visit" {
  course = Course { ..package(), trips: [span("2027-01-12..2027-01-14")] }
  expect allows(course, [visit("laser", "2027-01-11")])
  expect not allows(course, [visit("laser", "2027-01-14")])
}

test "a visit can't be in the past, on a closed or missed day, or after expiry" {
  course = Course { ..package(), missed: [date("2027-01-06")] }
  refused = each("2027-01-04", "2027-01-06", "2027-01-10", "2027-03-01", "2027-07-03")
  expect not allows(course, [visit("laser", refused)])
  expect allows(course, [visit("laser", "2027-07-02")])
}

test "the rules accept just what the model does" {
  var accepted = 0
  for seed in 0..5_000 {
    world = worlds.random_world(seed)
    planned = worlds.random_visits(world, seed)
    is_allowed = world.allows(planned)
    expect is_sound(world.studio, Course { ..world.course, planned }, world.today) == is_allowed
    if is_allowed and planned.size >= 2 { accepted += 1 }
  }

  expect accepted > 50
}

test "a session that wasn't bought can't be planned" {
  course = Course { ..package(), used: [visit("peel", "2027-01-04")] }
  expect allows(course, [visit("peel", "2027-02-01")])
  expect not allows(course, [visit("peel", "2027-02-01"), visit("peel", "2027-04-01")])
  expect not allows(course, [visit("booster", "2027-02-01")])
}

test "her diary is kept by just the plans that the model accepts" {
  var accepted = 0, refused = 0
  for seed in 0..5_000 {
    var world = worlds.random_world(seed)
    planned = worlds.random_visits(world, seed)
    if not world.allows(planned) { continue }
    worlds.limit_her_days(edit world, seed)
    world.course.planned = planned.filter(each => (each.date.day + seed) % 2 == 0)
    is_allowed = world.allows(planned)
    expect keeps_her_diary(world.course, planned, world.today) == is_allowed
    if not is_allowed { refused += 1 } else if not planned.is_empty() { accepted += 1 }
  }

  expect accepted > 50 and refused > 50
}
