// Her weekdays and her notice, and the visits that she fixes and releases.
import json
import server/scenarios { check_concurrent, read_file, write_file }
import spacing/calendar { PositiveDays }
import spacing/course { Course }
import spacing/studio { Studio }
import /samples { course_of, date, span, visit }
import ../main {
  lasers, one_laser_used, out_of_reach, refusal_of, saturday_lasers, saved_course, spacing,
  with_tool, write_course,
}

const weekday_line = "Coming on any weekday, without notice, would make room for 1 more session.\n"

fn near_visits(notice_days: Size) -> Course {
  Course {
    ..course_of([("booster", 1), ("facial", 1)]),
    planned: [visit("booster", "2027-01-11"), visit("facial", "2027-01-13")],
    notice_days,
    big_day: date("2027-01-19"),
  }
}

// Plans a package that lasts a year, at a studio where `kind` has to come soon after a laser. She
// then has her first visit.
fn start_a_year(kind: Str, max_days: PositiveDays, sessions: [(Text, Size)]) {
  var studio = Studio { ..samples.seoul_studio(), validity_days: 365 }
  for edit gap in studio.gaps {
    if gap.from == "laser" and gap.to == kind { gap.max_days = max_days }
  }

  write_file("studio", json.encode(studio))
  write_course(course_of(sessions))
  expect spacing("--today 2027-01-04").exit_code == 0
  expect spacing("--today 2027-01-05 --attended 2027-01-04").exit_code == 0
}

test "visits are planned on just her weekdays" with scenarios {
  with_tool(() => {
    write_course(saturday_lasers("2027-02-26"))
    expect spacing("--today 2027-01-04").exit_code == 0
    expect saved_course().planned
      == [visit("laser", "2027-01-09"), visit("laser", "2027-01-30"), visit("laser", "2027-02-20")]

    write_course(saturday_lasers("2027-02-25"))
    short = spacing("--today 2027-01-04")
    expect short.exit_code == 1
    expect saved_course().planned.size == 2 and short.stdout.count(" sat  laser") == 2
    expect short.stdout.ends_with(weekday_line)
  })
}

test "a moved visit gets her notice, and one that's nearer may stay" with scenarios {
  with_tool(() => {
    facial = visit("facial", "2027-01-13")
    write_course(near_visits(3))
    for options in ["--today 2027-01-12 --missed 2027-01-11", "--today 2027-01-13"] {
      expect spacing(options).exit_code == 0
      expect saved_course().planned == [facial, visit("booster", "2027-01-15")]
    }

    write_course(near_visits(4))
    short = spacing("--today 2027-01-12 --missed 2027-01-11")
    expect short.exit_code == 1 and short.stdout.contains("Dropped: the booster on 2027-01-11.")
    expect saved_course().planned == [facial]
    expect short.stdout.ends_with(weekday_line)
  })
}

test "a visit that she fixes needs neither her weekday nor her notice" with scenarios {
  with_tool(() => {
    write_course(Course {
      ..lasers(2),
      used: [visit("laser", "2027-01-04")],
      planned: [visit("laser", "2027-02-15")],
      weekdays: [:monday, :friday],
      notice_days: 3,
    })

    late = spacing("--today 2027-02-16 --missed 2027-02-15")
    expect late.exit_code == 1
    expect late.stdout.ends_with("A restart would make room for 1 more session.\n{weekday_line}")

    fixed = spacing("--today 2027-02-16 --fix 2027-02-17=laser")
    expect fixed.exit_code == 0 and fixed.stdout.contains("2027-02-17 wed  laser  2 of 2  fixed\n")
    expect fixed.stdout.ends_with("laser       2     1        1         0\n")

    came = spacing("--today 2027-02-17 --attended 2027-02-17")
    expect came.exit_code == 0 and came.stdout.contains("2027-02-17 wed  laser  2 of 2  used\n")
    expect saved_course().fixed.is_empty()
  })
}

test "fixing a visit moves just that one, and releasing it moves none" with scenarios {
  with_tool(() => {
    write_course(samples.bride())
    _ = spacing("--today 2027-01-04")
    before = saved_course().planned
    first = spacing("--today 2027-01-04 --fix 2027-04-28=facial")
    after = saved_course().planned
    [gone] = before.filter(each => not after.has(each)) else panic("just one visit moves")
    expect first.exit_code == 0 and gone.kind == "facial"

    moved = "fixed, moved from {gone.date}"
    expect first.stdout.contains("2027-04-28 wed  facial   5 of 5  {moved}\n")

    saved = read_file("course")
    for option in ["", " --fix 2027-04-28=facial"] {
      expect spacing("--today 2027-01-04{option}").stdout == first.stdout.replace(moved, "fixed")
      expect read_file("course") == saved
    }

    expect spacing("--today 2027-01-04 --release 2027-04-28").stdout
      == first.stdout.replace(moved, "planned")
  })
}

test "a fixed visit stays though it costs a session, until she calls it off" with scenarios {
  with_tool(() => {
    write_course(Course { ..lasers(3), big_day: date("2027-02-26") })
    short = spacing("--today 2027-01-04 --fix 2027-01-14=laser")
    expect short.exit_code == 1 and saved_course().planned.size == 2
    expect short.stdout.starts_with("2027-01-14 thu  laser  1 of 3  fixed\n")
    expect short.stdout.ends_with("""
      Unplaced: laser 3 of 3. Its gaps and the free days leave no room before the big day or expiry.
      Releasing her fixed visits would make room for 1 more session.

      """)

    repaired = spacing("--today 2027-01-04 --missed 2027-01-14")
    expect repaired.exit_code == 0 and not repaired.stdout.contains("fixed")
    expect saved_course().planned.size == 3 and saved_course().fixed.is_empty()
  })
}

test "a fixed visit that's too far off to bridge needs a restart" with scenarios {
  with_tool(() => {
    write_course(one_laser_used())
    expect refusal_of("--today 2027-01-05 --fix 2027-04-05=laser") == out_of_reach("2027-04-05")
    expect spacing("--today 2027-01-05 --fix 2027-04-05=laser --restart-kind laser").exit_code == 0
  })
}

test "a visit is planned ahead of a fixed one, and a trip that spoils it is refused"
    with scenarios {
  with_tool(() => {
    write_course(one_laser_used())
    expect spacing("--today 2027-01-05 --fix 2027-04-03=laser").exit_code == 0
    expect saved_course().planned == [visit("laser", "2027-02-17"), visit("laser", "2027-04-03")]

    write_course(Course { ..saved_course(), trips: [span("2027-02-15..2027-02-20")] })
    expect refusal_of("--today 2027-01-06") == out_of_reach("2027-04-03")

    released = spacing("--today 2027-01-06 --release 2027-04-03")
    expect released.exit_code == 0 and released.stdout.count("moved from") == 2
  })
}

test "fixing a late visit cancels no other, and leaves her next facial alone" with scenarios {
  set_time_limit(120s)
  with_tool(() => {
    (fixed, max_days, bought) = each(
      (visit("booster", "2027-10-26"), 14, [8, 5, 2, 4]),
      (visit("booster", "2027-09-28"), 11, [6, 3, 2, 2]),
      (visit("peel", "2027-11-10"), 21, [8, 1, 3, 8]),
    )

    kinds = samples.seoul_studio().recovery_days.keys()
    start_a_year(fixed.kind, max_days, List.filled_by(4, at => (kinds[at], Size(bought[at]))))
    options = "--today 2027-01-05 --fix {fixed.date}={fixed.kind}"
    run = spacing(options)
    planned = saved_course().planned
    expect planned.size == bought.sum() - 1 and planned.has(visit("facial", "2027-01-07"))
    expect run.exit_code == 0 and not run.stdout.contains("Dropped")

    expect spacing(options).exit_code == 0
    expect saved_course().planned == planned
  })
}

test "a visit that can't be fixed or released leaves the course as it was" with scenarios {
  with_tool(() => {
    (options, named) = each(
      ("--fix 2027-01-10=facial", "facial fixed on 2027-01-10 can't be kept: the studio is closed"),
      ("--fix 2027-03-10=laser", "laser fixed on 2027-03-10 can't be kept: it or its recovery"),
      (
        "--fix 2027-01-11=laser --fix 2027-01-18=peel",
        "peel fixed on 2027-01-18 can't be kept: it's too close to the laser on 2027-01-11",
      ),
      (
        "--fix 2027-01-11=peel --fix 2027-02-01=peel --fix 2027-03-02=peel",
        "peel fixed on 2027-03-02 can't be kept: no session of that kind is left",
      ),
      ("--fix 2027-01-11=wax", "wax fixed on 2027-01-11 can't be kept: the package has no such"),
      ("--fix 2027-01-11", "must be a date and a kind"),
      ("--release 2027-01-11", "no visit is fixed on 2027-01-11"),
    )

    write_course(samples.bride())
    if each(false, true) { _ = spacing("--today 2027-01-04") }
    expect refusal_of("--today 2027-01-04 {options}").contains(named)
  })
}

test "a run records misses, then releases, then fixes" with scenarios {
  with_tool(() => {
    write_course(samples.bride())
    _ = spacing("--today 2027-01-04 --fix 2027-01-14=laser")
    expect refusal_of("--today 2027-01-04 --release 2027-01-14 --missed 2027-01-14")
      == "no visit is fixed on 2027-01-14"
    expect refusal_of("--today 2027-01-04 --fix 2027-01-14=laser --missed 2027-01-14")
      .ends_with("can't be kept: a visit was missed or called off that day")
    expect refusal_of("--today 2027-01-04 --fix 2027-01-14=peel").contains("it's too close")

    expect spacing("--today 2027-01-04 --fix 2027-01-14=peel --release 2027-01-14").exit_code == 0
    expect saved_course().fixed.keys() == [visit("peel", "2027-01-14")]
  })
}

test "two desks that fix visits which clash act as if they took turns" with scenarios {
  with_tool(
    () => check_concurrent(
      "studio course --today 2027-01-04 --fix 2027-01-11=laser",
      "studio course --today 2027-01-04 --fix 2027-01-18=laser",
    )
  )
}
