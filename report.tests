import ./model { Pair }
import ./samples { course_of, date, seoul_studio, span, visit }
import ./worlds

test "a repair shows what's used, kept, new, dropped and unplaced" {
  course = Course {
    ..course_of([("laser", 3), ("facial", 2)]),
    big_day: date("2027-02-21"),
    used: [visit("laser", "2027-01-04")],
    planned: [
      visit("laser", "2027-01-25"),
      visit("facial", "2027-02-11"),
      visit("laser", "2027-02-15"),
    ],
  }

  proposal = spacing.repair(seoul_studio(), course, [date("2027-01-25")], date("2027-01-26"))
  expect text(proposal) == """
    2027-01-04 mon  laser   1 of 3  used
    2027-01-26 tue  facial  1 of 2  new
    2027-02-11 thu  facial  2 of 2  planned
    2027-02-15 mon  laser   2 of 3  planned

            bought  used  planned  unplaced
    laser        3     1        1         1
    facial       2     0        2         0

    Dropped: the laser on 2027-01-25.
    Unplaced: laser 3 of 3. Its gaps and the free days leave no room before the big day or expiry.

    """
}

test "a moved visit shows its old date" {
  course = Course { ..course_of([("peel", 1)]), planned: [visit("peel", "2027-01-10")] }
  expect text(spacing.plan(seoul_studio(), course, date("2027-01-09")))
    .starts_with("2027-01-09 sat  peel  1 of 1  moved from 2027-01-10\n")
}

test "several sessions that wait for a restart are named together" {
  course = Course { ..course_of([("laser", 4)]), used: [visit("laser", "2027-01-04")] }
  expect text(spacing.plan(seoul_studio(), course, date("2027-03-02")))
    .contains("Unplaced: laser 2 to 4 of 4. The maximum gap after the laser on 2027-01-04 can't")
}

test "a plan that may not be the best says so" {
  proposal = spacing.plan(seoul_studio(), course_of([("peel", 1)]), date("2027-01-04"))
  expect not text(proposal).contains("not every order")
  expect text(Proposal { ..proposal, is_best: false }).contains("not every order")
}

test "a day that's protected too late to avoid gets a warning, until it has passed" {
  treated = Course { ..course_of([("laser", 1)]), used: [visit("laser", "2027-01-04")] }
  (day, today, is_warned) = each(
    ("2027-01-09", "2027-01-05", true),
    ("2027-01-09", "2027-01-09", true),
    ("2027-01-10", "2027-01-05", false),
    ("2027-01-06", "2027-01-07", false),
  )

  course =
    each(Course { ..treated, protected: [span(day)] }, Course { ..treated, big_day: date(day) })
  warning = "Warning: recovery from the laser on 2027-01-04 reaches a protected day."
  expect text(spacing.plan(seoul_studio(), course, date(today))).contains(warning) == is_warned
}

test "each reason is explained in its own words" {
  course = course_of([("peel", 1), ("facial", 1)])
  peel = visit("peel", "2027-01-04")
  expect explain(:overdue(peel), course)
    == "The maximum gap after the peel on 2027-01-04 can't be kept, and only a restart would lift it."
  expect explain(:no_time, course)
    == "Its gaps and the free days leave no room before the package expires."
  expect explain(:crowded, course) == "It could only take the place of another session."
  expect explain(:held_back(peel), course)
    == "It's held back by the maximum gap after the peel on 2027-01-04, which a restart would lift."
  expect explain(:not_found, course) == "No place was found among the other treatments."
}

test "sessions that are crowded out by two maximum gaps are told that a restart makes room" {
  today = date("2027-01-12")
  var course = Course {
    ..course_of([("laser", 4), ("booster", 4)]),
    used: [visit("laser", "2027-01-04"), visit("booster", "2027-01-11")],
    trips: [span("2027-01-20..2027-02-14")],
  }

  expect text(spacing.plan(seoul_studio(), course, today)).ends_with("""
    Unplaced: booster 2 to 4 of 4. It could only take the place of another session.
    A restart would make room for 3 more sessions.

    """)

  course.restart(today)
  expect spacing.plan(seoul_studio(), course, today).unplaced.is_empty()
}

fn lines_of(proposal: Proposal, start: Str) -> List<Text> {
  samples.lines_starting(text(proposal), start)
}

fn mentions_a_restart(proposal: Proposal) -> Bool {
  lines_of(proposal, "Unplaced").any(line => line.contains("restart"))
}

test "the report says what a restart would save, if the model finds any or a reason names one" {
  var helped = 0, futile = 0
  for seed in 0..1_000 {
    world = worlds.random_world(seed)
    saved = world.restarted().limits().score.0 - world.limits().score.0
    proposal = spacing.plan(world.studio, world.course, world.today)
    advice = lines_of(proposal, "A restart")
    if saved > 0 {
      expect advice == ["A restart would make room for {saved.with_noun("more session")}."]
      helped += 1
    } else if mentions_a_restart(proposal) {
      expect advice == ["A restart would make room for no more sessions."]
      futile += 1
    } else {
      expect advice.is_empty()
    }
  }

  expect helped > 50 and futile > 5
}

fn Pair.in_words(self) -> Text {
  days = if @days() == 1 { "1 day" } else { "{@days()} days" }
  "the {@later.kind} on {@later.date} is {days} after the {@earlier.kind} on {@earlier.date}"
}

test "the report has just the waits past a maximum that the model finds, in order" {
  var several = 0
  for seed in 0..2_000 {
    drawn = worlds.random_world(seed)
    for world in [drawn, drawn.restarted()] {
      proposal = spacing.plan(world.studio, world.course, world.today)
      waits = world.long_waits(proposal.course.planned)
      expect lines_of(proposal, "Past") == waits.map(wait => {
        "Past the maximum: {wait.in_words()}, where the maximum is {wait.limit}."
      })

      if waits.size > 1 { several += 1 }
    }
  }

  expect several > 20
}

test "a restart that would only swap one session for another isn't said to be needed" {
  course = Course {
    ..course_of([("laser", 2), ("peel", 1)]),
    used: [visit("laser", "2027-01-04")],
    big_day: date("2027-03-10"),
  }

  proposal = spacing.plan(seoul_studio(), course, date("2027-03-02"))
  expect proposal.course.planned == [visit("peel", "2027-03-02")]
  expect text(proposal).ends_with("""
    Unplaced: laser 2 of 2. The maximum gap after the laser on 2027-01-04 can't be kept, and only a restart would lift it.
    A restart would make room for no more sessions.

    """)
}

test "a restart isn't said to gain nothing when the search was cut short" {
  var unsure = 0
  for seed in 0..5_000 {
    world = worlds.random_world(seed)
    proposal = spacing.plan(world.studio, world.course, world.today, effort: 0)
    if proposal.gained_by_restart > 0 or not mentions_a_restart(proposal) { continue }
    if world.restarted().limits().score.0 > proposal.course.planned.size {
      expect lines_of(proposal, "A restart").is_empty()
      if proposal.is_best { unsure += 1 }  // Only the search after the restart fell short.
    }
  }

  expect unsure > 0
}

test "used visits that were too close get a warning, even with another between them" {
  used = [visit("laser", "2027-01-04"), visit("facial", "2027-01-05"), visit("laser", "2027-01-11")]
  course = Course { ..course_of([("laser", 3), ("facial", 1)]), used: each(used, used.reversed()) }
  proposal = spacing.plan(seoul_studio(), course, date("2027-01-12"))
  expect proposal.course.planned == [visit("laser", "2027-02-01")] and proposal.unplaced.is_empty()
  expect lines_of(proposal, "Warning") == [
    "Warning: the facial on 2027-01-05 is 1 day after the laser on 2027-01-04, where the minimum is 3.",
    "Warning: the laser on 2027-01-11 is 7 days after the laser on 2027-01-04, where the minimum is 21.",
  ]
}

test "two used visits on one day are one pair, in the file's order" {
  (first, second, minimum) =
    each(("laser", "facial", 3), ("peel", "facial", 5), ("facial", "peel", 1))
  used = [visit(first, "2027-01-04"), visit(second, "2027-01-04")]
  course = Course { ..course_of([(first, 1), (second, 1)]), used }
  expect spacing.plan(seoul_studio(), course, date("2027-01-04")).too_close
    == [Breach { earlier: used[0], later: used[1], days: 0, limit: minimum }]
}

test "a visit that was entered twice gets one warning, and starts one wait" {
  laser = visit("laser", "2027-01-04")
  today = date("2027-03-02")
  course = Course { ..course_of([("laser", 3)]), used: [laser, laser], restarted_on: today }
  proposal = spacing.plan(seoul_studio(), course, today)
  expect proposal.too_close == [Breach { earlier: laser, later: laser, days: 0, limit: 21 }]
  expect proposal.past_maximum
    == [Breach { earlier: laser, later: Visit { ..laser, date: today }, days: 57, limit: 45 }]
}

test "the report warns of just the used visits that the model finds too close, in order" {
  var several = 0
  for seed in 0..1_000 {
    world = worlds.random_world(seed)
    pairs = world.close_pairs()
    expect lines_of(spacing.plan(world.studio, world.course, world.today), "Warning: the")
      == pairs.map(pair => "Warning: {pair.in_words()}, where the minimum is {pair.limit}.")
    if pairs.size > 2 { several += 1 }
  }

  expect several > 20
}

test "the report says what her weekdays and notice cost, if the model finds that they cost any" {
  var helped = 0
  for seed in 0..1_000 {
    var world = worlds.random_world(seed)
    worlds.limit_her_days(edit world, seed)
    gained = world.on_any_day().limits().score.0 - world.limits().score.0
    advice = lines_of(spacing.plan(world.studio, world.course, world.today), "Coming")
    if gained > 0 {
      more = gained.with_noun("more session")
      expect advice == ["Coming on any weekday, without notice, would make room for {more}."]
      helped += 1
    } else {
      expect advice.is_empty()
    }
  }

  expect helped > 50
}

test "with fixed visits, each line has what the model finds that its change alone would gain" {
  var several = 0, released = 0, lost = 0
  for seed in 0..2_000 {
    var world = worlds.booked_world(seed, has_limited_days: true, most_fixed: 2)
    if not world.limits().has_a_plan { continue }

    proposal = spacing.plan(world.studio, world.course, world.today)
    world.course = proposal.course
    var expected = List<Text>()
    for (change, changed) in [
      ("A restart", world.restarted()),
      ("Coming on any weekday, without notice,", world.on_any_day()),
      ("Releasing her fixed visits", world.released()),
    ] {
      gained = changed.limits().score.0 - world.course.planned.size
      if gained > 0 {
        expected.push("{change} would make room for {gained.with_noun("more session")}.")
      }

      if gained < 0 { lost += 1 }
    }

    advice = lines_of(proposal, "").filter(line => line.contains("would make room"))
    expect advice.filter(line => not line.contains("no more")) == expected
    if expected.size > 1 { several += 1 }
    if proposal.gained_by_releasing > 0 { released += 1 }
  }

  expect several > 20 and released > 20 and lost > 5
}
