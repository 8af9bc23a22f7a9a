// Recording a treatment that she had, with --attended DATE=KIND.
import json
import random
import time { Date }
import server/scenarios { CommandResult, check_concurrent, write_file }
import spacing/course { Course, Visit }
import /samples { span, visit }
import /worlds
import ../main {
  lasers, plan_the_bride, refusal_of, saved_course, spacing, with_tool, write_course,
}

test "a treatment on a closing day is recorded, and uses a session with no date" with scenarios {
  with_tool(() => {
    run = spacing("--today 2027-01-10 --attended 2027-01-10=laser")
    expect run.exit_code == 0 and not run.stdout.contains("Recorded:")
    expect saved_course().used == [visit("laser", "2027-01-10")]
    expect saved_course().planned == [visit("laser", "2027-02-01"), visit("laser", "2027-02-22")]
  })
}

test "a visit that came a day late takes the place of the one that she missed" with scenarios {
  with_tool(() => {
    _ = spacing("--today 2027-01-04")
    expect spacing("--today 2027-01-05 --attended 2027-01-05=laser --missed 2027-01-04")
      == CommandResult {
        stdout: """
          2027-01-05 tue  laser  1 of 3  used
          2027-02-15 mon  laser  2 of 3  planned
          2027-03-08 mon  laser  3 of 3  moved from 2027-01-25

                 bought  used  planned  unplaced
          laser       3     1        2         0

          Recorded: the laser on 2027-01-05, in place of the one on 2027-01-04.

          """,
      }
  })
}

test "a laser that she had is recorded, though a run has moved it" with scenarios {
  with_tool(() => {
    before = plan_the_bride()
    var record = "--today 2027-01-05 --attended 2027-01-04=laser"
    var lines = "Recorded: the laser on 2027-01-04, in place of the one on 2027-04-13.\n"
    if each(true, false) {
      _ = spacing("--today 2027-01-05 --missed 2027-01-04")
    } else {
      write_course(Course { ..saved_course(), protected: [span("2027-03-13"), span("2027-01-09")] })
      _ = spacing("--today 2027-01-04")
      record = "--today 2027-01-04 --attended 2027-01-04=laser"
      lines += "Warning: recovery from the laser on 2027-01-04 reaches a protected day.\n"
    }

    run = spacing(record)
    expect run.exit_code == 0 and run.stdout.ends_with("\n\n{lines}")
    expect not run.stdout.contains("moved")
    expect saved_course().used == before[..1] and saved_course().planned == before[1..]

    expect refusal_of(record) == "she already has a used visit on 2027-01-04"
  })
}

test "naming the kind of a planned visit changes nothing, whatever else is missed" with scenarios {
  with_tool(() => {
    _ = spacing("--today 2027-01-04" + each("", " --fix 2027-01-25=laser"))
    today = each("2027-01-04", "2027-01-25")
    missed = each("2027-01-04", "2027-01-25")
    options = "--today {today} --dry-run --missed {missed} --attended 2027-01-25"
    expect spacing("{options}=laser") == spacing(options)
  })
}

test "treatments are recorded in the order given, and listed by date" with scenarios {
  with_tool(() => {
    days = ["2027-01-04", "2027-01-25", "2027-02-15", "2027-03-08"]
    write_course(Course { ..lasers(4), planned: days.map(day => visit("laser", day)) })

    missed = "--missed 2027-01-04 --missed 2027-01-25"
    attended = "--attended 2027-01-26=laser --attended 2027-01-05=laser"
    expect spacing("--today 2027-01-26 {missed} {attended}") == CommandResult {
      stdout: """
        2027-01-05 tue  laser  1 of 4  used
        2027-01-26 tue  laser  2 of 4  used
        2027-03-08 mon  laser  3 of 4  planned
        2027-03-29 mon  laser  4 of 4  moved from 2027-02-15

               bought  used  planned  unplaced
        laser       4     2        2         0

        Recorded: the laser on 2027-01-26, in place of the one on 2027-01-25.
        Recorded: the laser on 2027-01-05, in place of the one on 2027-01-04.

        """,
    }
  })
}

test "a treatment is recorded after other attendance, and before restarts and exchanges"
    with scenarios {
  with_tool(() => {
    write_course(lasers(4))
    _ = spacing("--today 2027-01-04")
    expect refusal_of("--today 2027-01-04 --attended 2027-01-04=peel --attended 2027-01-04")
      == "she already has a used visit on 2027-01-04"

    write_course(Course { ..saved_course(), trips: [span("2027-01-20..2027-03-01")] })
    attended = "--attended 2027-01-10=laser --attended 2027-01-04"
    run = spacing("--today 2027-01-10 --exchange laser=facial --restart-kind laser {attended}")
    expect run.exit_code == 0 and run.stdout.ends_with("""

      Recorded: the laser on 2027-01-10, in place of the one on 2027-03-08.
      Exchanged: the laser on 2027-02-15 for 1 facial.
      Past the maximum: the laser on 2027-03-02 is 51 days after the laser on 2027-01-10, where the maximum is 45.
      Warning: the laser on 2027-01-10 is 6 days after the laser on 2027-01-04, where the minimum is 21.

      """)
  })
}

test "a visit that can't be recorded is refused with the reason, and saves nothing" with scenarios {
  with_tool(() => {
    (attended, reason) = each(
      ("2027-01-06=laser", "2027-01-06 is still to come"),
      ("2026-01-05=laser", "2026-01-05 is before the package was bought, on 2027-01-04"),
      ("2027-01-05=peel", "she has no unused peel to record"),
      ("2027-01-05=", "must be a date, or a date and a kind"),
      ("laser", "must be a date, or a date and a kind"),
      ("2027-01-05", "no visit is planned on 2027-01-05. If she had one, use --attended DATE=KIND"),
    )

    _ = spacing("--today 2027-01-04")
    expect refusal_of("--today 2027-01-05 --attended {attended} --missed 2027-01-04")
      .contains(reason)
  })
}

test "a treatment doesn't settle the visit of another kind that day" with scenarios {
  with_tool(() => {
    _ = plan_the_bride()
    expect refusal_of("--today 2027-01-05 --attended 2027-01-04=facial")
      == "say whether the laser on 2027-01-04 was attended or missed"
  })
}

test "a treatment can use a fixed visit that its run calls off, and not one that it releases"
    with scenarios {
  with_tool(() => {
    fixed = visit("laser", "2027-01-25")
    write_course(Course { ..lasers(1), planned: [fixed], fixed: Set.of([fixed]) })
    record = "--today 2027-01-20 --attended 2027-01-20=laser"
    expect refusal_of("{record} --release 2027-01-25")
      == "every unused laser is fixed, so call one off to record this one"

    run = spacing("{record} --missed 2027-01-25")
    expect run.exit_code == 0
    expect run.stdout.ends_with(
      "Recorded: the laser on 2027-01-20, in place of the one on 2027-01-25.\n"
    )
    expect saved_course().planned.is_empty() and saved_course().fixed.is_empty()
  })
}

test "a treatment that's too close to a fixed visit needs that one released" with scenarios {
  with_tool(() => {
    _ = spacing("--today 2027-01-04 --fix 2027-01-25=laser")
    late = "--today 2027-01-05 --attended 2027-01-05=laser --missed 2027-01-04"
    expect refusal_of(late).contains("the laser fixed on 2027-01-25 can't be kept: it's too close")
    expect spacing("{late} --release 2027-01-25").exit_code == 0
  })
}

test "two desks that record the same treatment act as if they took turns" with scenarios {
  with_tool(() => {
    record = "studio course --today 2027-01-05 --attended 2027-01-05=laser"
    check_concurrent(record, record)
  })
}

test "any treatment that she can have had is recorded, and binds her whole plan" with scenarios {
  set_time_limit(120s)
  with_tool(() => {
    var recorded = 0, replaced = 0
    for seed in 0..600 {
      var world = worlds.booked_world(seed, most_fixed: if seed % 3 == 0 { 2 } else { 0 })
      var rng = random.new(seed)
      world.today = Date.from_day_number(world.today.day_number() + rng.below(4))
      world.course.missed =
        world.course.planned.map(each => each.date).filter(day => day < world.today)
      write_file("studio", json.encode(world.studio))
      write_course(world.course)

      had = Visit {
        date: Date.from_day_number(world.today.day_number() + 1 - rng.below(6)),
        kind: world.course.sessions.keys()[rng.below(3)],
      }

      run = spacing("--today {world.today} --attended {had.date}={had.kind}")
      saved = saved_course()
      if world.after_having(had) is some(after) and after.limits().has_a_plan {
        expect run.stderr == ""
        expect saved == Course { ..after.course, planned: saved.planned }
        expect after.allows(saved.planned) and after.score(saved.planned) == after.limits().score

        taken =
          world.course.planned.filter(each => each != had and not after.course.planned.has(each))
        expect run.stdout.count("Recorded:") == taken.size
        expect taken.all(each => run.stdout.contains("in place of the one on {each.date}."))
        recorded += 1
        replaced += taken.size
      } else {
        expect run.exit_code == 2 and saved == world.course
      }
    }

    expect recorded > 150 and replaced > 30
  })
}
