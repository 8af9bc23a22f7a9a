// Trading a session for one of another kind, with --exchange.
import server/scenarios { CommandResult, check_concurrent, read_file }
import spacing/course { Course, Visit }
import /samples { course_of, date, visit }
import ../main {
  lasers, one_laser_used, out_of_reach, plan_the_bride, refusal_of, saturday_lasers, saved_course,
  spacing, with_tool, write_course,
}

// The report from the first row of its totals on.
fn from_totals(run: CommandResult) -> Text {
  run.stdout.cut_text("unplaced\n").1 else panic("every report has totals")
}

fn no_longer_planned(before: [Visit]) -> List<Visit> {
  after = saved_course().planned
  before.filter(visit => not after.has(visit))
}

test "a session with no date is exchanged, and only that run says so" with scenarios {
  with_tool(() => {
    write_course(saturday_lasers("2027-02-25"))
    _ = spacing("--today 2027-01-04")
    expect saved_course().planned == [visit("laser", "2027-01-09"), visit("laser", "2027-01-30")]

    run = spacing("--today 2027-01-04 --exchange laser=facial")
    expect run == CommandResult {
      stdout: """
        2027-01-09 sat  laser   1 of 2  planned
        2027-01-16 sat  facial  1 of 1  new
        2027-01-30 sat  laser   2 of 2  planned

                bought  used  planned  unplaced
        laser        2     0        2         0
        facial       1     0        1         0

        Exchanged: 1 laser for 1 facial.

        """,
    }

    expect spacing("--today 2027-01-04").stdout
      == run.stdout.cut_text("\nExchanged").0.replace("new", "planned")
  })
}

test "a bride exchanges her last laser, and her other visits stay" with scenarios {
  with_tool(() => {
    before = plan_the_bride()
    run = spacing("--today 2027-01-04 --exchange laser=facial")
    expect run.exit_code == 0 and run.stdout.count("  new\n") == 1
    expect no_longer_planned(before) == [visit("laser", "2027-03-23")]
    expect from_totals(run) == """
      laser         3     0        3         0
      peel          2     0        2         0
      booster       3     0        3         0
      facial        6     0        6         0

      Exchanged: the laser on 2027-03-23 for 1 facial.

      """
  })
}

test "a missed visit that's exchanged is neither dropped nor moved" with scenarios {
  with_tool(() => {
    write_course(Course {
      ..lasers(3),
      used: [visit("laser", "2027-01-04")],
      planned: [visit("laser", "2027-01-25"), visit("laser", "2027-02-15")],
    })

    expect spacing("--today 2027-01-26 --missed 2027-01-25 --exchange laser=facial")
      == CommandResult {
        stdout: """
          2027-01-04 mon  laser   1 of 2  used
          2027-01-26 tue  facial  1 of 1  new
          2027-02-15 mon  laser   2 of 2  planned

                  bought  used  planned  unplaced
          laser        2     1        1         0
          facial       1     0        1         0

          Exchanged: the laser on 2027-01-25 for 1 facial.

          """,
      }
  })
}

test "exchanges are made and reported in the order given" with scenarios {
  with_tool(() => {
    before = plan_the_bride()
    run = spacing("--today 2027-01-04 --exchange laser=facial --exchange laser=peel")
    expect no_longer_planned(before) == [visit("laser", "2027-03-02"), visit("laser", "2027-03-23")]
    expect run.exit_code == 0 and run.stdout.ends_with("""

      Exchanged: the laser on 2027-03-23 for 1 facial.
      Exchanged: the laser on 2027-03-02 for 1 peel.

      """)
  })
}

test "an exchange can take the session that an earlier one gave her" with scenarios {
  with_tool(() => {
    before = plan_the_bride()
    run = spacing("--today 2027-01-04 --exchange laser=peel --exchange peel=facial")
    expect no_longer_planned(before) == [visit("laser", "2027-03-23")]
    expect run.exit_code == 0 and run.stdout.ends_with("Exchanged: 1 peel for 1 facial.\n")
  })
}

test "an exchange stands though the new session doesn't fit, unless it's a dry run" with scenarios {
  with_tool(() => {
    write_course(Course {
      ..course_of([("facial", 1)]),
      planned: [visit("facial", "2027-01-18")],
      big_day: date("2027-01-20"),
    })

    before = read_file("course")
    tried = spacing("--today 2027-01-16 --exchange facial=laser --dry-run")
    expect read_file("course") == before
    expect tried.exit_code == 1 and from_totals(tried) == """
      facial       0     0        0         0
      laser        1     0        0         1

      Exchanged: the facial on 2027-01-18 for 1 laser.
      Unplaced: laser 1 of 1. Its gaps and the free days leave no room before the big day or expiry.

      """

    expect spacing("--today 2027-01-16 --exchange facial=laser") == tried
    expect saved_course().sessions == course_of([("facial", 0), ("laser", 1)]).sessions
    expect saved_course().planned.is_empty()
  })
}

test "the new session needs her notice, even on the day that she gave up" with scenarios {
  with_tool(() => {
    planned = [visit("laser", "2027-01-05")]
    write_course(Course { ..lasers(1), planned, notice_days: 3 })
    expect spacing("--today 2027-01-04 --exchange laser=facial").exit_code == 0
    expect saved_course().planned == [visit("facial", "2027-01-07")]
  })
}

test "an exchange that's refused says why, and saves nothing" with scenarios {
  with_tool(() => {
    (options, reason) = each(
      ("--attended 2027-01-25 --exchange laser=facial", "she has no unused laser to exchange"),
      ("--exchange laser=facial --exchange laser=peel", "she has no unused laser to exchange"),
      ("--exchange peel=facial", "she has no unused peel to exchange"),
      ("--exchange laser=wax", "the studio has no treatment called wax"),
      ("--exchange laser=laser", "laser can only be exchanged for another kind"),
      ("--exchange laser", "must be two kinds"),
      ("--exchange laser=", "must be two kinds"),
      ("--exchange laser=facial --fix 2027-01-25=laser", "every unused laser is fixed"),
    )

    write_course(Course {
      ..lasers(2),
      used: [visit("laser", "2027-01-04")],
      planned: [visit("laser", "2027-01-25")],
    })

    expect refusal_of("--today 2027-01-25 {options}").contains(reason)
  })
}

test "an exchange takes a visit that the run releases, and not one that it fixes" with scenarios {
  with_tool(() => {
    _ = plan_the_bride()
    exchange = "--today 2027-01-04 --exchange laser=facial"
    expect spacing("{exchange} --fix 2027-03-23=laser").stdout
      .contains("Exchanged: the laser on 2027-03-02 for 1 facial.\n")
    expect saved_course().planned.has(visit("laser", "2027-03-23"))

    expect spacing("{exchange} --release 2027-03-23 --fix 2027-03-23=facial").stdout
      .contains("Exchanged: the laser on 2027-03-23 for 1 facial.\n")
    expect saved_course().planned.has(visit("facial", "2027-03-23"))
  })
}

test "a session that has to lead up to a fixed visit can't be exchanged" with scenarios {
  with_tool(() => {
    write_course(one_laser_used())
    _ = spacing("--today 2027-01-05 --fix 2027-04-03=laser")
    expect refusal_of("--today 2027-01-05 --exchange laser=facial") == out_of_reach("2027-04-03")
  })
}

test "two desks that exchange her only session act as if they took turns" with scenarios {
  with_tool(() => {
    write_course(lasers(1))
    check_concurrent(
      "studio course --today 2027-01-04 --exchange laser=facial",
      "studio course --today 2027-01-04 --exchange laser=peel",
    )
  })
}
