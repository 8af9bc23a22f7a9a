import ./course { Course }
import ./samples { course_of, date, seoul_studio, span }

fn lasers_that_fit(course: Course, left: Size, first: Int, last: Int) -> Int {
  Outlook.new(Board.new(seoul_studio(), course, course.bought_on), 0).best(left, first, last)
}

test "a series is limited by its sessions, and by its minimum gap" {
  course = Course { ..course_of([("laser", 9)]), big_day: date("2027-02-21") }
  expect lasers_that_fit(course, 9, 0, 47) == 3
  expect lasers_that_fit(course, 2, 0, 47) == 2
  expect lasers_that_fit(course, 9, 1, 47) == 2
}

test "a series can't cross a trip that's longer than its maximum gap" {
  course = Course { ..course_of([("laser", 9)]), trips: [span("2027-02-01..2027-03-31")] }
  expect lasers_that_fit(course, 9, 0, 20) == 2
  expect lasers_that_fit(course, 9, 0, 179) == 5
}

test "a series has to reach its fixed visit, with a session left for it" {
  course = Course {
    ..course_of([("laser", 9)]),
    fixed: Set.of([samples.visit("laser", "2027-04-14")]),
  }

  outlook = Outlook.new(Board.new(seoul_studio(), course, course.bought_on), 0)
  expect [1, 2, 3].map(left => outlook.first_in_time(left, 0)) == [100, 57, 12]
  expect outlook.best(2, 0, 56) == 0 and outlook.best(2, 0, 57) > 0
}
