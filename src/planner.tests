import ./model
import ./samples { bride, course_of, date, seoul_studio, span, visit }

fn first_plan(course: Course) -> Proposal { plan(seoul_studio(), course, course.bought_on) }

test "a series is planned as early as its gaps allow" {
  expect first_plan(course_of([("laser", 3)])).course.planned
    == [visit("laser", "2027-01-04"), visit("laser", "2027-01-25"), visit("laser", "2027-02-15")]
}

test "a bride's whole package fits before her wedding" {
  expect first_plan(bride()).course.planned.size == 14
}

test "a series waits until after a long trip, if more of it fits there" {
  course = Course { ..course_of([("laser", 4)]), trips: [span("2027-02-01..2027-03-31")] }
  planned = first_plan(course).course.planned
  expect planned.size == 4 and planned[0].date == date("2027-04-01")
}

test "an empty or expired package has an empty plan" {
  expect first_plan(course_of([])).course.planned.is_empty()
  expect first_plan(course_of([("laser", 0)])).course.planned.is_empty()
  expect plan(seoul_studio(), bride(), date("2031-01-01")).course.planned.is_empty()
}

test "a plan places as many sessions as the model can" (seed: u32) {
  world = model.random_world(seed)
  planned = plan(world.studio, world.course, world.today).course.planned
  expect world.allows(planned)
  expect planned.size == world.best_score()
}
