import ./model { Pair }
import ./samples { course_of, date, seoul_studio, span, visit }

test "a repair shows what's used, kept, new, dropped and unplaced" {
  course = Course {
    ..course_of([("laser", 3), ("facial", 2)]),
    big_day: date("2027-02-21"),
    used: [visit("laser", "2027-01-04")],
    planned: [
      visit("laser", "2027-01-25"),
      visit("facial", "2027-02-11"),
      visit("laser", "2027-02-15"),
    ],
  }

  proposal = spacing.repair(seoul_studio(), course, [date("2027-01-25")], date("2027-01-26"))
  expect text(proposal) == """
    2027-01-04 mon  laser   1 of 3  used
    2027-01-26 tue  facial  1 of 2  new
    2027-02-11 thu  facial  2 of 2  planned
    2027-02-15 mon  laser   2 of 3  planned

            bought  used  planned  unplaced
    laser        3     1        1         1
    facial       2     0        2         0

    Dropped: the laser on 2027-01-25.
    Unplaced: laser 3 of 3. Its gaps and the free days leave no room before the big day or expiry.

    """
}

test "a moved visit shows its old date" {
  course = Course { ..course_of([("peel", 1)]), planned: [visit("peel", "2027-01-10")] }
  expect text(spacing.plan(seoul_studio(), course, date("2027-01-09")))
    .starts_with("2027-01-09 sat  peel  1 of 1  moved from 2027-01-10\n")
}

test "several sessions that wait for a restart are named together" {
  course = Course { ..course_of([("laser", 4)]), used: [visit("laser", "2027-01-04")] }
  expect text(spacing.plan(seoul_studio(), course, date("2027-03-02")))
    .contains("Unplaced: laser 2 to 4 of 4. The maximum gap after the laser on 2027-01-04 can't")
}

test "a plan that may not be the best says so" {
  proposal = spacing.plan(seoul_studio(), course_of([("peel", 1)]), date("2027-01-04"))
  expect not text(proposal).contains("not every order")
  expect text(Proposal { ..proposal, is_best: false }).contains("not every order")
}

test "a day that's protected too late to avoid gets a warning, until it has passed" {
  treated = Course { ..course_of([("laser", 1)]), used: [visit("laser", "2027-01-04")] }
  (day, today, is_warned) = each(
    ("2027-01-09", "2027-01-05", true),
    ("2027-01-09", "2027-01-09", true),
    ("2027-01-10", "2027-01-05", false),
    ("2027-01-06", "2027-01-07", false),
  )

  course =
    each(Course { ..treated, protected: [span(day)] }, Course { ..treated, big_day: date(day) })
  warning = "Warning: recovery from the laser on 2027-01-04 reaches a protected day."
  expect text(spacing.plan(seoul_studio(), course, date(today))).contains(warning) == is_warned
}

test "each reason is explained in its own words" {
  course = course_of([("peel", 1), ("facial", 1)])
  peel = visit("peel", "2027-01-04")
  expect explain(:overdue(peel), course)
    == "The maximum gap after the peel on 2027-01-04 can't be kept, so the course needs a restart."
  expect explain(:no_time, course)
    == "Its gaps and the free days leave no room before the package expires."
  expect explain(:crowded, course) == "It could only take the place of another session."
  expect explain(:held_back(peel), course)
    == "It's held back by the maximum gap after the peel on 2027-01-04, which a restart would lift."
  expect explain(:not_found, course) == "No place was found among the other treatments."
}

test "sessions that are crowded out by two maximum gaps are told that a restart makes room" {
  today = date("2027-01-12")
  var course = Course {
    ..course_of([("laser", 4), ("booster", 4)]),
    used: [visit("laser", "2027-01-04"), visit("booster", "2027-01-11")],
    trips: [span("2027-01-20..2027-02-14")],
  }

  expect text(spacing.plan(seoul_studio(), course, today)).ends_with("""
    Unplaced: booster 2 to 4 of 4. It could only take the place of another session.
    A restart would make room for 3 more sessions.

    """)

  course.restart(today)
  expect spacing.plan(seoul_studio(), course, today).unplaced.is_empty()
}

test "the report says how many sessions a restart would save, just when the model finds any" {
  var helped = 0
  for seed in 0..1_000 {
    world = model.random_world(seed)
    saved = world.restarted().limits().score.0 - world.limits().score.0
    advice = text(spacing.plan(world.studio, world.course, world.today))
      .lines()
      .first_where(line => line.starts_with("A restart"))
    expect advice.map(line => line.contains(" {saved} more "))
      == if saved > 0 { true } else { none }
    if saved > 0 { helped += 1 }
  }

  expect helped > 50
}

fn lines_of(proposal: Proposal, start: Str) -> List<Text> {
  text(proposal).lines().filter(line => line.starts_with(start)).map(line => copy line)
}

fn Pair.in_words(self) -> Text {
  days = if @days() == 1 { "1 day" } else { "{@days()} days" }
  "the {@later.kind} on {@later.date} is {days} after the {@earlier.kind} on {@earlier.date}"
}

test "the report has just the waits past a maximum that the model finds, in order" {
  var several = 0
  for seed in 0..2_000 {
    drawn = model.random_world(seed)
    for world in [drawn, drawn.restarted()] {
      proposal = spacing.plan(world.studio, world.course, world.today)
      waits = world.long_waits(proposal.course.planned)
      expect lines_of(proposal, "Past") == waits.map(wait => {
        "Past the maximum: {wait.in_words()}, where the maximum is {wait.limit}."
      })

      if waits.size > 1 { several += 1 }
    }
  }

  expect several > 20
}

test "a restart that would only swap one session for another isn't said to be needed" {
  course = Course {
    ..course_of([("laser", 2), ("peel", 1)]),
    used: [visit("laser", "2027-01-04")],
    big_day: date("2027-03-10"),
  }

  proposal = spacing.plan(seoul_studio(), course, date("2027-03-02"))
  expect proposal.course.planned == [visit("peel", "2027-03-02")]
  expect text(proposal).ends_with("""
    Unplaced: laser 2 of 2. The maximum gap after the laser on 2027-01-04 can't be kept, and only a restart would lift it.
    A restart would make room for no more sessions.

    """)
}

test "a report that names a restart always says what the model finds that it would gain" {
  var futile = 0
  for seed in 0..1_000 {
    world = model.random_world(seed)
    proposal = spacing.plan(world.studio, world.course, world.today)
    if not lines_of(proposal, "Unplaced").any(line => line.contains("restart")) { continue }

    saved = world.restarted().limits().score.0 - world.limits().score.0
    gain = if saved == 0 { "no more sessions" } else { saved.with_noun("more session") }
    expect lines_of(proposal, "A restart") == ["A restart would make room for {gain}."]
    if saved == 0 { futile += 1 }
  }

  expect futile > 5
}
