import ./course { CourseError }
import ./model
import ./samples { bride, course_of, date, seoul_studio, span, visit }

fn first_plan(course: Course) -> Proposal { plan(seoul_studio(), course, course.bought_on) }

test "a series is planned as early as its gaps allow" {
  expect first_plan(course_of([("laser", 3)])).course.planned
    == [visit("laser", "2027-01-04"), visit("laser", "2027-01-25"), visit("laser", "2027-02-15")]
}

test "a bride's whole package fits before her wedding" {
  expect first_plan(bride()).course.planned.size == 14
}

test "a series waits until after a long trip, if more of it fits there" {
  course = Course { ..course_of([("laser", 4)]), trips: [span("2027-02-01..2027-03-31")] }
  planned = first_plan(course).course.planned
  expect planned.size == 4 and planned[0].date == date("2027-04-01")
}

test "an empty or expired package has an empty plan" {
  expect first_plan(course_of([])).course.planned.is_empty()
  expect first_plan(course_of([("laser", 0)])).course.planned.is_empty()
  expect plan(seoul_studio(), bride(), date("2031-01-01")).course.planned.is_empty()
}

test "a plan places as many sessions as the model can" (seed: u32) {
  world = model.random_world(seed)
  planned = plan(world.studio, world.course, world.today).course.planned
  expect world.allows(planned)
  expect world.score(planned) == world.best_score()
}

// The first plan, with the visits before this day attended.
fn under_way(course: Course, today: Date) -> Course {
  var planned = first_plan(course).course
  for due in copy planned.planned {
    if due.date < today { planned.attend(due.date, today) }
  }

  planned
}

test "a missed session goes to the end, if the others can then stay" {
  today = date("2027-01-25")
  course = under_way(course_of([("laser", 4)]), today)
  repaired = repair(seoul_studio(), course, [today], today)
  expect repaired.course.planned
    == [visit("laser", "2027-02-15"), visit("laser", "2027-03-08"), visit("laser", "2027-03-29")]
  expect repaired.changes == [:moved(today, visit("laser", "2027-03-29"))]
}

test "the later sessions move too, if waiting for the next would break the maximum gap" {
  today = date("2027-01-25")
  course = under_way(course_of([("booster", 3)]), today)
  expect repair(seoul_studio(), course, [today], today).course.planned
    == [visit("booster", "2027-01-26"), visit("booster", "2027-02-16")]
}

test "only a planned visit can be missed" {
  course = first_plan(bride()).course
  expect repair(
    seoul_studio(),
    course,
    [date("2027-01-10")],
    course.bought_on,
  ) fails CourseError.no_visit(_)
}

test "planning again with nothing new changes nothing, however little effort is spent" {
  course = first_plan(bride()).course
  expect plan(seoul_studio(), course, course.bought_on, effort: each(0, 1_000_000)).course == course
}

test "a repair places as many sessions and keeps as many visits as the model can" (
  seed: u32,
  is_old_plan_sound: Bool,
) {
  var world = model.random_world(seed)
  world.course.planned = if is_old_plan_sound {
    plan(world.studio, world.course, world.today).course.planned
  } else {
    world.random_visits(seed).reversed()
  }

  missed = world.course.planned.map(visit => visit.date).filter(day => (day.day + seed) % 3 == 0)
  planned = repair(world.studio, world.course, missed, world.today).course.planned
  world.course.missed = missed
  expect world.allows(planned)
  expect world.score(planned) == world.best_score()
}
