import ./samples { course_of, date, seoul_studio, span, visit }

test "free days skip closing days, and days whose recovery would touch a protected one" {
  course = Course { ..course_of([("laser", 4), ("facial", 6)]), protected: [span("2027-01-16")] }
  board = Board.new(seoul_studio(), course, date("2027-01-09"))
  [laser, facial] = board.series else panic("there are two kinds")
  expect laser.free_from(0) == 0
  expect facial.free_from(1) == 2  // The 10th is a Sunday.
  expect laser.free_from(1) == 9
  expect board.date_of(9) == date("2027-01-18")
}

test "a used visit sets the first day and the last for what follows it" {
  var course = course_of([("laser", 4), ("peel", 1)])
  course.used = [visit("laser", "2027-01-04")]
  today = date("2027-01-05")
  board = Board.new(seoul_studio(), course, today)
  expect board.series[0].left == 3
  expect board.series.map(series => series.free_from(0)) == [20, 13]
  expect board.series[0].after[0] == GapRule { min: 21, max: 45, due: 44 }

  course.restarted_on = today
  expect Board.new(seoul_studio(), course, today).series[0].after[0].due is none
}

test "the days run from the purchase to expiry or the big day" {
  var course = course_of([("laser", 9)])
  expect Board.new(seoul_studio(), course, date("2026-12-01")).start == course.bought_on
  expect Board.new(seoul_studio(), course, date("2027-01-04")).days == 180
  expect Board.new(seoul_studio(), course, date("2028-01-04")).days == 0

  course.big_day = date("2027-02-04")
  expect Board.new(seoul_studio(), course, date("2027-01-04")).days == 31
}

test "a package that never expires needs only a short board, which ends with the calendar" {
  studio = Studio { ..seoul_studio(), validity_days: 3_000_000 }
  var course = course_of([("laser", 4)])
  expect Board.new(studio, course, course.bought_on).days < 365

  course.bought_on = date("9999-12-30")
  expect Board.new(studio, course, course.bought_on).days == 2
}
