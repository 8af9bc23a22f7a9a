import ./samples { bride, date, seoul_studio, visit }

fn validate_fixed(take course: Course, visits: [Visit]) {
  for each_visit in visits { course.fix(each_visit) }
  validate(seoul_studio(), course, date("2027-01-05"))
}

test "a fixed visit is refused for each rule of the calendar, in its own words" {
  (kind, day, words) = each(
    ("wax", "2027-01-11", "the package has no such treatment"),
    ("facial", "2027-01-04", "that day has passed"),
    ("facial", "2027-07-03", "the package isn't valid that day"),
    ("facial", "2027-01-10", "the studio is closed that day"),
    ("facial", "2027-02-18", "she's on a trip that day"),
    ("facial", "2027-01-12", "a visit was missed or called off that day"),
    ("laser", "2027-03-08", "it or its recovery touches a protected day"),
    ("laser", "2027-04-26", "it and its recovery have to be over before the big day"),
  )

  var said = ""
  validate_fixed(Course { ..bride(), missed: [date("2027-01-12")] }, [visit(kind, day)]) catch e {
    said = "{e}"
  }

  expect said == "the {kind} fixed on {day} can't be kept: {words}"
}

test "her weekdays and notice don't bind a fixed visit" {
  course = Course { ..bride(), weekdays: [:saturday], notice_days: 30 }
  validate_fixed(course, [visit("laser", "2027-01-05")])
}

test "a fixed visit keeps its minimum gap from one that's used or fixed, across any between" {
  laser = visit("laser", "2027-01-05")
  facial = visit("facial", "2027-01-08")
  course = each(Course { ..bride(), used: [laser] }, Course { ..bride(), fixed: Set.of([laser]) })
  validate_fixed(course, [visit("peel", "2027-01-19"), facial])

  peel = visit("peel", each("2027-01-05", "2027-01-18"))
  expect validate_fixed(course, [peel, facial]) fails Refusal { obstacle: :too_close(_, 14), .. }
}

test "the visit that's fixed once her sessions have run out is the one at fault" {
  course = Course { ..bride(), used: [visit("peel", "2027-01-04")] }
  peels = [visit("peel", "2027-03-02"), visit("peel", "2027-02-01")]
  validate_fixed(course, peels[..1])
  expect validate_fixed(course, peels) fails Refusal {
    visit: Visit { date: Date { month: 2, day: 1, .. }, .. },
    obstacle: :none_left,
  }
}

test "a search that's cut short doesn't say that the visit can't be kept" {
  refused = Refusal { visit: visit("laser", "2027-04-03"), obstacle: :not_found }
  expect "{refused}"
    == "the search was cut short before it found a plan that keeps the laser fixed on 2027-04-03"
}
