// These tests run the real main on a simulated machine.
import server/scenarios {
  CommandResult, check_all_or_nothing, check_concurrent, read_file, run_command, write_file,
}
import json
import random
import spacing/calendar { PositiveDays }
import /samples { course_of, date, span, visit }
import /worlds

fn lasers(count: Size) -> Course { course_of([("laser", count)]) }

fn with_tool(scene: fn()) {
  scenarios.run(main, autostart: false, files: [], () => {
    write_file("studio", samples.studio_json)
    write_course(lasers(3))
    scene()
  })
}

fn spacing(options: Str) -> CommandResult { run_command("studio course {options}") }

// Expects the run to be refused, with nothing printed or saved, and returns the reason.
fn refusal_of(options: Str) -> Text {
  before = read_file("course")
  run = spacing(options)
  expect run.exit_code == 2 and run.stdout == "" and read_file("course") == before
  expect run.stderr.starts_with("spacing: ") and run.stderr.ends_with("\n")
  run.stderr.trim_prefix("spacing: ").trim_suffix("\n")
}

test "a course is planned, saved and repaired" with scenarios {
  with_tool(() => {
    expect spacing("--today 2027-01-04").exit_code == 0
    repaired = spacing("--today 2027-01-26 --attended 2027-01-04 --missed 2027-01-25")
    expect repaired == CommandResult {
      stdout: """
        2027-01-04 mon  laser  1 of 3  used
        2027-02-15 mon  laser  2 of 3  planned
        2027-03-08 mon  laser  3 of 3  moved from 2027-01-25

               bought  used  planned  unplaced
        laser       3     1        2         0

        """,
    }

    expect spacing("--today 2027-01-27").stdout
      == repaired.stdout.replace("moved from 2027-01-25", "planned")
  })
}

test "the days that she called off are remembered from one run to the next" with scenarios {
  with_tool(() => {
    write_course(lasers(1))
    _ = spacing("--today 2027-01-04")
    _ = spacing("--today 2027-01-04 --missed 2027-01-04")
    expect spacing("--today 2027-01-04 --missed 2027-01-05").stdout
      .starts_with("2027-01-06 wed  laser  1 of 1  moved from 2027-01-05\n")
  })
}

test "unplaced sessions give exit code 1, and a restart brings them back" with scenarios {
  with_tool(() => {
    _ = spacing("--today 2027-01-04")
    late =
      spacing("--today 2027-03-02 --attended 2027-01-04 --missed 2027-01-25 --missed 2027-02-15")
    expect late.exit_code == 1 and late.stdout.contains("Unplaced: laser 2 to 3 of 3.")

    expect spacing("--today 2027-03-02 --restart").exit_code == 0
    expect spacing("--today 2027-03-02").stdout.contains("2027-03-23 tue  laser  3 of 3  planned")
  })
}

test "a restart that's asked for on the day of a visit works on that day" with scenarios {
  with_tool(() => {
    _ = spacing("--today 2027-01-04")
    write_course(Course { ..saved_course(), trips: [span("2027-01-20..2027-03-01")] })
    expect spacing("--today 2027-01-04 --attended 2027-01-04").stdout.contains("only a restart")

    expect spacing("--today 2027-01-04 --restart").exit_code == 0
    expect spacing("--today 2027-01-04").stdout.contains("2027-03-02 tue  laser  2 of 3  planned")
  })
}

test "a restart lifts the gap after a visit that's recorded in the same run" with scenarios {
  with_tool(() => {
    write_course(Course {
      ..lasers(3),
      planned: [visit("laser", "2027-01-04")],
      trips: [span("2027-01-20..2027-03-01")],
    })

    restart = each("--restart", "--restart-kind laser")
    expect spacing("--today 2027-01-04 --attended 2027-01-04 {restart}").exit_code == 0
    expect saved_course().planned == [visit("laser", "2027-03-02"), visit("laser", "2027-03-23")]
  })
}

test "a dry run prints the same plan, and saves nothing" with scenarios {
  with_tool(() => {
    before = read_file("course")
    tried = spacing("--today 2027-01-04 --dry-run")
    expect read_file("course") == before
    expect spacing("--today 2027-01-04") == tried
  })
}

test "a run that's refused leaves the course as it was" with scenarios {
  with_tool(() => {
    _ = spacing("--today 2027-01-04")
    expect refusal_of("--today 2027-01-26 --attended 2027-01-04")
      == "say whether the laser on 2027-01-25 was attended or missed"
    expect refusal_of("--today 2027-01-04 --attended 2027-01-04 --missed 2027-01-04")
      == "no visit is planned on 2027-01-04"
    expect refusal_of("--today 2027-01-04 --attended 2027-01-25")
      == "2027-01-25 is still to come, so nothing can have happened on it"
  })
}

// The other tests have the program's own types write their files, so wouldn't notice a new format.
test "a file that was typed, or saved by an earlier version, is read" with scenarios {
  with_tool(() => {
    write_file(
      "course",
      """
        \{
          "bought_on": "2027-01-04",
          "sessions": \{"laser": 2},
          "trips": ["2027-03-20..2027-03-28"],
          "weekdays": ["saturday"],
          "big_day": "2027-05-01",
          "restarted_on": "2027-03-02",
          "used": [\{"date": "2027-01-04", "kind": "laser"}],
          "planned": [\{"date": "2027-03-13", "kind": "laser"}]
        }
        """,
    )

    expect spacing("--today 2027-03-09").exit_code == 0
    expect saved_course() == Course {
      ..lasers(2),
      trips: [span("2027-03-20..2027-03-28")],
      weekdays: [:saturday],
      big_day: date("2027-05-01"),
      restarted_on: date("2027-03-02"),
      used: [visit("laser", "2027-01-04")],
      planned: [visit("laser", "2027-03-13")],
    }
  })
}

test "a missing file, a misspelled field and an unknown kind are refused" with scenarios {
  with_tool(() => {
    expect run_command("studio nobody --today 2027-01-04")
      == CommandResult { exit_code: 2, stderr: "spacing: \"nobody\": no such file or folder\n" }

    write_file("course", `{"bought_on": "2027-01-04", "protect": ["2027-01-05"], "sessions": {}}`)
    expect refusal_of("--today 2027-01-04")
      == "course: line 1: protect isn't allowed here. Did you mean protected?"

    write_course(course_of([("lazer", 3)]))
    expect refusal_of("--today 2027-01-04") == "the studio has no treatment called lazer"
  })
}

test "a damaged studio, an overdrawn course and a mistyped option are refused" with scenarios {
  with_tool(() => {
    expect refusal_of("--today 2027-01-04 --mised 2027-01-04").contains("--mised")

    write_course(Course { ..lasers(3), used: [visit("peel", "2027-01-04")] })
    expect refusal_of("--today 2027-01-04")
      == "more peel sessions are used or planned than were bought"

    write_file("studio", samples.studio_json.replace(`"to": "booster"`, `"to": "peel"`))
    expect refusal_of("--today 2027-01-04") == "the gap from laser to peel is given twice"

    write_file("studio", samples.studio_json.replace(`"max_days": 45`, `"max_day": 45`))
    expect refusal_of("--today 2027-01-04")
      == `studio: "gaps[0]": line 4: max_day isn't allowed here. Did you mean max_days?`
  })
}

test "two desks that change one course act as if they took turns" with scenarios {
  with_tool(() => {
    _ = spacing("--today 2027-01-04")
    check_concurrent(
      "studio course --today 2027-01-04 --attended 2027-01-04",
      "studio course --today 2027-01-04 --missed 2027-01-25",
    )
  })
}

test "whatever fails, the file holds the old course or the new one" with scenarios {
  with_tool(() => check_all_or_nothing("studio course --today 2027-01-04"))
}

// Her lasers are overdue, and she has missed a booster that isn't.
fn overdue_lasers() -> Course {
  Course {
    ..course_of([("laser", 3), ("booster", 2)]),
    trips: [span("2027-03-20..2027-03-28")],
    used: [visit("laser", "2027-01-04"), visit("booster", "2027-02-15")],
    planned: [
      visit("booster", "2027-03-08"),
      visit("laser", "2027-03-15"),
      visit("laser", "2027-04-05"),
    ],
  }
}

const after_the_miss = "--today 2027-03-09 --missed 2027-03-08"

test "a new or a saved restart is followed by a line for each wait past a maximum" with scenarios {
  with_tool(() => {
    (course, option) = each(
      (overdue_lasers(), " --restart"),
      (Course { ..overdue_lasers(), restarted_on: date("2027-03-02") }, ""),
    )

    write_course(course)
    expect spacing(after_the_miss + option) == CommandResult {
      stdout: """
        2027-01-04 mon  laser    1 of 3  used
        2027-02-15 mon  booster  1 of 2  used
        2027-03-15 mon  laser    2 of 3  planned
        2027-03-29 mon  booster  2 of 2  moved from 2027-03-08
        2027-04-05 mon  laser    3 of 3  planned

                 bought  used  planned  unplaced
        laser         3     1        2         0
        booster       2     1        1         0

        Past the maximum: the laser on 2027-03-15 is 70 days after the laser on 2027-01-04, where the maximum is 45.
        Past the maximum: the booster on 2027-03-29 is 42 days after the booster on 2027-02-15, where the maximum is 35.

        """,
    }
  })
}

fn long_waits(run: CommandResult) -> List<Text> {
  samples.lines_starting(run.stdout, "Past the maximum")
}

fn saved_course() -> Course {
  json.decode_strict<Course>(read_file("course") else panic("it was saved"))
}

test "a restart of her lasers leaves the booster's maximum in force" with scenarios {
  with_tool(() => {
    write_course(overdue_lasers())
    restarted = spacing("{after_the_miss} --restart-kind laser")
    expect restarted.exit_code == 0 and restarted.stdout.count("moved from") == 2

    planned = saved_course().planned
    expect planned.any(visit => visit.kind == "booster" and visit.date <= date("2027-03-19"))
    second = planned.first_where(visit => visit.kind == "laser") else panic("they're all placed")
    expect long_waits(restarted).size == 1
    expect long_waits(restarted)[0].starts_with("Past the maximum: the laser on {second.date} is")

    again = spacing("--today 2027-03-09")
    expect saved_course().planned == planned
    expect long_waits(again) == long_waits(restarted)
  })
}

test "a kind's restart still counts after another kind's" with scenarios {
  with_tool(() => {
    write_course(overdue_lasers())
    first = spacing("{after_the_miss} --restart-kind booster")
    expect first.exit_code == 1 and long_waits(first).is_empty()
    expect first.stdout.ends_with("""
      Unplaced: laser 2 to 3 of 3. The maximum gap after the laser on 2027-01-04 can't be kept, and only a restart would lift it.
      A restart would make room for 2 more sessions.

      """)

    write_course(Course { ..saved_course(), trips: [span("2027-03-09..2027-03-28")] })
    second = spacing("--today 2027-03-09 --restart-kind laser")
    expect second.exit_code == 0 and long_waits(second).size == 2
    for kind in ["laser", "booster"] {
      expect second.stdout.contains("Past the maximum: the {kind} on")
    }
  })
}

test "several kinds can be restarted at once" with scenarios {
  with_tool(() => {
    write_course(overdue_lasers())
    expect spacing("{after_the_miss} --restart-kind laser --restart-kind booster --dry-run")
      == spacing("{after_the_miss} --restart")
  })
}

test "a kind that isn't in her package can't be restarted" with scenarios {
  with_tool(() => {
    write_course(overdue_lasers())
    expect refusal_of("{after_the_miss} --restart-kind laser --restart-kind peel")
      == "the package has no treatment called peel"
  })
}

fn write_course(course: Course) { write_file("course", json.encode(course)) }

test "a kind's restart doesn't lift the gap after a visit later that day" with scenarios {
  with_tool(() => {
    planned = [visit("laser", "2027-03-02"), visit("laser", "2027-03-23")]
    write_course(Course { ..lasers(3), used: [visit("laser", "2027-01-04")], planned })

    expect long_waits(spacing("--today 2027-03-02 --restart-kind laser")) == [
      "Past the maximum: the laser on 2027-03-02 is 57 days after the laser on 2027-01-04, where the maximum is 45.",
    ]
    expect saved_course().planned == planned

    write_course(Course { ..saved_course(), trips: [span("2027-03-10..2027-04-30")] })
    late = spacing("--today 2027-03-03 --attended 2027-03-02")
    expect late.exit_code == 1 and long_waits(late).is_empty()
    expect late.stdout.contains("laser 3 of 3. The maximum gap after the laser on 2027-03-02 can't")
  })
}

test "whichever kinds are restarted, no wait from another passes its maximum" with scenarios {
  with_tool(() => {
    var lifted = 0
    for seed in 0..150 {
      var world = worlds.random_world(seed), rng = random.new(seed), restarted = List<Text>()
      world.course = Course { ..world.course, restarted_on: none, restarted_kinds: Map() }
      write_file("studio", json.encode(world.studio))
      write_file("course", json.encode(world.course))
      for kind in rng.sample(world.course.sessions.keys(), 2) {
        restarted.push(kind)
        expect spacing("--today {world.today} --restart-kind {kind}").stderr == ""
        planned = saved_course().planned
        for wait in world.long_waits(planned) {
          expect restarted.has(wait.earlier.kind) and world.course.used.has(wait.earlier)
          lifted += 1
        }

        // And every gap from those kinds is lifted, including the first kind's in the second run.
        world.forgive(kind)
        expect planned.size == world.limits().score.0
      }
    }

    expect lifted > 10
  })
}

test "a warning about used visits changes no exit code" with scenarios {
  with_tool(() => {
    used = [visit("laser", "2027-01-04"), visit("laser", "2027-01-11")]
    write_course(Course { ..lasers(3), used })
    warned = spacing("--today 2027-01-12")
    expect warned.exit_code == 0 and warned.stdout.count("Warning:") == 1
    expect spacing("--today 2027-01-13").stdout.count("Warning:") == 1
  })
}

const weekday_line = "Coming on any weekday, without notice, would make room for 1 more session.\n"

fn saturday_lasers(big_day: Str) -> Course {
  Course { ..lasers(3), weekdays: [:saturday], big_day: date(big_day) }
}

test "visits are planned on just her weekdays" with scenarios {
  with_tool(() => {
    write_course(saturday_lasers("2027-02-26"))
    expect spacing("--today 2027-01-04").exit_code == 0
    expect saved_course().planned
      == [visit("laser", "2027-01-09"), visit("laser", "2027-01-30"), visit("laser", "2027-02-20")]

    write_course(saturday_lasers("2027-02-25"))
    short = spacing("--today 2027-01-04")
    expect short.exit_code == 1
    expect saved_course().planned.size == 2 and short.stdout.count(" sat  laser") == 2
    expect short.stdout.ends_with(weekday_line)
  })
}

test "no weekdays at all, or a negative notice, is refused" with scenarios {
  with_tool(() => {
    (contents, message) = each(
      (
        `{"bought_on": "2027-01-04", "sessions": {"laser": 3}, "weekdays": []}`,
        `course: "weekdays": can't be empty`,
      ),
      (
        `{"bought_on": "2027-01-04", "sessions": {"laser": 3}, "notice_days": -1}`,
        `course: "notice_days": must be at least 0`,
      ),
    )

    write_file("course", contents)
    expect refusal_of("--today 2027-01-04") == message
  })
}

fn near_visits(notice_days: Size) -> Course {
  Course {
    ..course_of([("booster", 1), ("facial", 1)]),
    planned: [visit("booster", "2027-01-11"), visit("facial", "2027-01-13")],
    notice_days,
    big_day: date("2027-01-19"),
  }
}

test "a moved visit gets her notice, and one that's nearer may stay" with scenarios {
  with_tool(() => {
    facial = visit("facial", "2027-01-13")
    write_course(near_visits(3))
    for options in ["--today 2027-01-12 --missed 2027-01-11", "--today 2027-01-13"] {
      expect spacing(options).exit_code == 0
      expect saved_course().planned == [facial, visit("booster", "2027-01-15")]
    }

    write_course(near_visits(4))
    short = spacing("--today 2027-01-12 --missed 2027-01-11")
    expect short.exit_code == 1 and short.stdout.contains("Dropped: the booster on 2027-01-11.")
    expect saved_course().planned == [facial]
    expect short.stdout.ends_with(weekday_line)
  })
}

test "a visit that she fixes needs neither her weekday nor her notice" with scenarios {
  with_tool(() => {
    write_course(Course {
      ..lasers(2),
      used: [visit("laser", "2027-01-04")],
      planned: [visit("laser", "2027-02-15")],
      weekdays: [:monday, :friday],
      notice_days: 3,
    })

    late = spacing("--today 2027-02-16 --missed 2027-02-15")
    expect late.exit_code == 1
    expect late.stdout.ends_with("A restart would make room for 1 more session.\n{weekday_line}")

    fixed = spacing("--today 2027-02-16 --fix 2027-02-17=laser")
    expect fixed.exit_code == 0 and fixed.stdout.contains("2027-02-17 wed  laser  2 of 2  fixed\n")
    expect fixed.stdout.ends_with("laser       2     1        1         0\n")

    came = spacing("--today 2027-02-17 --attended 2027-02-17")
    expect came.exit_code == 0 and came.stdout.contains("2027-02-17 wed  laser  2 of 2  used\n")
    expect saved_course().fixed.is_empty()
  })
}

test "fixing a visit moves just that one, and releasing it moves none" with scenarios {
  with_tool(() => {
    write_course(samples.bride())
    _ = spacing("--today 2027-01-04")
    before = saved_course().planned
    first = spacing("--today 2027-01-04 --fix 2027-04-28=facial")
    after = saved_course().planned
    [gone] = before.filter(each => not after.has(each)) else panic("just one visit moves")
    expect first.exit_code == 0 and gone.kind == "facial"

    moved = "fixed, moved from {gone.date}"
    expect first.stdout.contains("2027-04-28 wed  facial   5 of 5  {moved}\n")

    saved = read_file("course")
    for option in ["", " --fix 2027-04-28=facial"] {
      expect spacing("--today 2027-01-04{option}").stdout == first.stdout.replace(moved, "fixed")
      expect read_file("course") == saved
    }

    expect spacing("--today 2027-01-04 --release 2027-04-28").stdout
      == first.stdout.replace(moved, "planned")
  })
}

fn one_laser_used() -> Course { Course { ..lasers(3), used: [visit("laser", "2027-01-04")] } }

fn out_of_reach(day: Str) -> Text {
  "the laser fixed on {day} can't be kept: no plan leads up to it within the maximum gaps"
}

test "a fixed visit that's too far off to bridge needs a restart" with scenarios {
  with_tool(() => {
    write_course(one_laser_used())
    expect refusal_of("--today 2027-01-05 --fix 2027-04-05=laser") == out_of_reach("2027-04-05")
    expect spacing("--today 2027-01-05 --fix 2027-04-05=laser --restart-kind laser").exit_code == 0
  })
}

test "a visit is planned ahead of a fixed one, and a trip that spoils it is refused"
    with scenarios {
  with_tool(() => {
    write_course(one_laser_used())
    expect spacing("--today 2027-01-05 --fix 2027-04-03=laser").exit_code == 0
    expect saved_course().planned == [visit("laser", "2027-02-17"), visit("laser", "2027-04-03")]

    write_course(Course { ..saved_course(), trips: [span("2027-02-15..2027-02-20")] })
    expect refusal_of("--today 2027-01-06") == out_of_reach("2027-04-03")

    released = spacing("--today 2027-01-06 --release 2027-04-03")
    expect released.exit_code == 0 and released.stdout.count("moved from") == 2
  })
}

test "a visit that can't be fixed or released leaves the course as it was" with scenarios {
  with_tool(() => {
    (options, named) = each(
      ("--fix 2027-01-10=facial", "facial fixed on 2027-01-10 can't be kept: the studio is closed"),
      ("--fix 2027-03-10=laser", "laser fixed on 2027-03-10 can't be kept: it or its recovery"),
      (
        "--fix 2027-01-11=laser --fix 2027-01-18=peel",
        "peel fixed on 2027-01-18 can't be kept: it's too close to the laser on 2027-01-11",
      ),
      (
        "--fix 2027-01-11=peel --fix 2027-02-01=peel --fix 2027-03-02=peel",
        "peel fixed on 2027-03-02 can't be kept: no session of that kind is left",
      ),
      ("--fix 2027-01-11=wax", "wax fixed on 2027-01-11 can't be kept: the package has no such"),
      ("--fix 2027-01-11", "must be a date and a kind"),
      ("--release 2027-01-11", "no visit is fixed on 2027-01-11"),
    )

    write_course(samples.bride())
    if each(false, true) { _ = spacing("--today 2027-01-04") }
    expect refusal_of("--today 2027-01-04 {options}").contains(named)
  })
}

test "a run records misses, then releases, then fixes" with scenarios {
  with_tool(() => {
    write_course(samples.bride())
    _ = spacing("--today 2027-01-04 --fix 2027-01-14=laser")
    expect refusal_of("--today 2027-01-04 --release 2027-01-14 --missed 2027-01-14")
      == "no visit is fixed on 2027-01-14"
    expect refusal_of("--today 2027-01-04 --fix 2027-01-14=laser --missed 2027-01-14")
      .ends_with("can't be kept: a visit was missed or called off that day")
    expect refusal_of("--today 2027-01-04 --fix 2027-01-14=peel").contains("it's too close")

    expect spacing("--today 2027-01-04 --fix 2027-01-14=peel --release 2027-01-14").exit_code == 0
    expect saved_course().fixed.keys() == [visit("peel", "2027-01-14")]
  })
}

test "two desks that fix visits which clash act as if they took turns" with scenarios {
  with_tool(
    () => check_concurrent(
      "studio course --today 2027-01-04 --fix 2027-01-11=laser",
      "studio course --today 2027-01-04 --fix 2027-01-18=laser",
    )
  )
}

test "a fixed visit stays though it costs a session, until she calls it off" with scenarios {
  with_tool(() => {
    write_course(Course { ..lasers(3), big_day: date("2027-02-26") })
    short = spacing("--today 2027-01-04 --fix 2027-01-14=laser")
    expect short.exit_code == 1 and saved_course().planned.size == 2
    expect short.stdout.starts_with("2027-01-14 thu  laser  1 of 3  fixed\n")
    expect short.stdout.ends_with("""
      Unplaced: laser 3 of 3. Its gaps and the free days leave no room before the big day or expiry.
      Releasing her fixed visits would make room for 1 more session.

      """)

    repaired = spacing("--today 2027-01-04 --missed 2027-01-14")
    expect repaired.exit_code == 0 and not repaired.stdout.contains("fixed")
    expect saved_course().planned.size == 3 and saved_course().fixed.is_empty()
  })
}

// The report from the first row of its totals on.
fn from_totals(run: CommandResult) -> Text {
  run.stdout.cut_text("unplaced\n").1 else panic("every report has totals")
}

test "a session with no date is exchanged, and only that run says so" with scenarios {
  with_tool(() => {
    write_course(saturday_lasers("2027-02-25"))
    _ = spacing("--today 2027-01-04")
    expect saved_course().planned == [visit("laser", "2027-01-09"), visit("laser", "2027-01-30")]

    run = spacing("--today 2027-01-04 --exchange laser=facial")
    expect run == CommandResult {
      stdout: """
        2027-01-09 sat  laser   1 of 2  planned
        2027-01-16 sat  facial  1 of 1  new
        2027-01-30 sat  laser   2 of 2  planned

                bought  used  planned  unplaced
        laser        2     0        2         0
        facial       1     0        1         0

        Exchanged: 1 laser for 1 facial.

        """,
    }

    expect spacing("--today 2027-01-04").stdout
      == run.stdout.cut_text("\nExchanged").0.replace("new", "planned")
  })
}

fn plan_the_bride() -> List<Visit> {
  write_course(samples.bride())
  _ = spacing("--today 2027-01-04")
  saved_course().planned
}

fn no_longer_planned(before: [Visit]) -> List<Visit> {
  after = saved_course().planned
  before.filter(visit => not after.has(visit))
}

test "a bride exchanges her last laser, and her other visits stay" with scenarios {
  with_tool(() => {
    before = plan_the_bride()
    run = spacing("--today 2027-01-04 --exchange laser=facial")
    expect run.exit_code == 0 and run.stdout.count("  new\n") == 1
    expect no_longer_planned(before) == [visit("laser", "2027-03-23")]
    expect from_totals(run) == """
      laser         3     0        3         0
      peel          2     0        2         0
      booster       3     0        3         0
      facial        6     0        6         0

      Exchanged: the laser on 2027-03-23 for 1 facial.

      """
  })
}

test "exchanges are made and reported in the order given" with scenarios {
  with_tool(() => {
    before = plan_the_bride()
    run = spacing("--today 2027-01-04 --exchange laser=facial --exchange laser=peel")
    expect no_longer_planned(before) == [visit("laser", "2027-03-02"), visit("laser", "2027-03-23")]
    expect run.exit_code == 0 and run.stdout.ends_with("""

      Exchanged: the laser on 2027-03-23 for 1 facial.
      Exchanged: the laser on 2027-03-02 for 1 peel.

      """)
  })
}

test "an exchange can take the session that an earlier one gave her" with scenarios {
  with_tool(() => {
    before = plan_the_bride()
    run = spacing("--today 2027-01-04 --exchange laser=peel --exchange peel=facial")
    expect no_longer_planned(before) == [visit("laser", "2027-03-23")]
    expect run.exit_code == 0 and run.stdout.ends_with("Exchanged: 1 peel for 1 facial.\n")
  })
}

test "a missed visit that's exchanged is neither dropped nor moved" with scenarios {
  with_tool(() => {
    write_course(Course {
      ..lasers(3),
      used: [visit("laser", "2027-01-04")],
      planned: [visit("laser", "2027-01-25"), visit("laser", "2027-02-15")],
    })

    expect spacing("--today 2027-01-26 --missed 2027-01-25 --exchange laser=facial")
      == CommandResult {
        stdout: """
          2027-01-04 mon  laser   1 of 2  used
          2027-01-26 tue  facial  1 of 1  new
          2027-02-15 mon  laser   2 of 2  planned

                  bought  used  planned  unplaced
          laser        2     1        1         0
          facial       1     0        1         0

          Exchanged: the laser on 2027-01-25 for 1 facial.

          """,
      }
  })
}

test "an exchange stands though the new session doesn't fit, unless it's a dry run" with scenarios {
  with_tool(() => {
    write_course(Course {
      ..course_of([("facial", 1)]),
      planned: [visit("facial", "2027-01-18")],
      big_day: date("2027-01-20"),
    })

    before = read_file("course")
    tried = spacing("--today 2027-01-16 --exchange facial=laser --dry-run")
    expect read_file("course") == before
    expect tried.exit_code == 1 and from_totals(tried) == """
      facial       0     0        0         0
      laser        1     0        0         1

      Exchanged: the facial on 2027-01-18 for 1 laser.
      Unplaced: laser 1 of 1. Its gaps and the free days leave no room before the big day or expiry.

      """

    expect spacing("--today 2027-01-16 --exchange facial=laser") == tried
    expect saved_course().sessions == course_of([("facial", 0), ("laser", 1)]).sessions
    expect saved_course().planned.is_empty()
  })
}

test "an exchange that's refused says why, and saves nothing" with scenarios {
  with_tool(() => {
    (options, reason) = each(
      ("--attended 2027-01-25 --exchange laser=facial", "she has no unused laser to exchange"),
      ("--exchange laser=facial --exchange laser=peel", "she has no unused laser to exchange"),
      ("--exchange peel=facial", "she has no unused peel to exchange"),
      ("--exchange laser=wax", "the studio has no treatment called wax"),
      ("--exchange laser=laser", "laser can only be exchanged for another kind"),
      ("--exchange laser", "must be two kinds"),
      ("--exchange laser=", "must be two kinds"),
      ("--exchange laser=facial --fix 2027-01-25=laser", "every unused laser is fixed"),
    )

    write_course(Course {
      ..lasers(2),
      used: [visit("laser", "2027-01-04")],
      planned: [visit("laser", "2027-01-25")],
    })

    expect refusal_of("--today 2027-01-25 {options}").contains(reason)
  })
}

test "an exchange takes a visit that the run releases, and not one that it fixes" with scenarios {
  with_tool(() => {
    _ = plan_the_bride()
    exchange = "--today 2027-01-04 --exchange laser=facial"
    expect spacing("{exchange} --fix 2027-03-23=laser").stdout
      .contains("Exchanged: the laser on 2027-03-02 for 1 facial.\n")
    expect saved_course().planned.has(visit("laser", "2027-03-23"))

    expect spacing("{exchange} --release 2027-03-23 --fix 2027-03-23=facial").stdout
      .contains("Exchanged: the laser on 2027-03-23 for 1 facial.\n")
    expect saved_course().planned.has(visit("facial", "2027-03-23"))
  })
}

test "a session that has to lead up to a fixed visit can't be exchanged" with scenarios {
  with_tool(() => {
    write_course(one_laser_used())
    _ = spacing("--today 2027-01-05 --fix 2027-04-03=laser")
    expect refusal_of("--today 2027-01-05 --exchange laser=facial") == out_of_reach("2027-04-03")
  })
}

test "the new session needs her notice, even on the day that she gave up" with scenarios {
  with_tool(() => {
    planned = [visit("laser", "2027-01-05")]
    write_course(Course { ..lasers(1), planned, notice_days: 3 })
    expect spacing("--today 2027-01-04 --exchange laser=facial").exit_code == 0
    expect saved_course().planned == [visit("facial", "2027-01-07")]
  })
}

test "two desks that exchange her only session act as if they took turns" with scenarios {
  with_tool(() => {
    write_course(lasers(1))
    check_concurrent(
      "studio course --today 2027-01-04 --exchange laser=facial",
      "studio course --today 2027-01-04 --exchange laser=peel",
    )
  })
}

// Plans a package that lasts a year, at a studio where `kind` has to come soon after a laser. She
// then has her first visit.
fn start_a_year(kind: Str, max_days: PositiveDays, sessions: [(Text, Size)]) {
  var studio = Studio { ..samples.seoul_studio(), validity_days: 365 }
  for edit gap in studio.gaps {
    if gap.from == "laser" and gap.to == kind { gap.max_days = max_days }
  }

  write_file("studio", json.encode(studio))
  write_course(course_of(sessions))
  expect spacing("--today 2027-01-04").exit_code == 0
  expect spacing("--today 2027-01-05 --attended 2027-01-04").exit_code == 0
}

test "fixing a late visit cancels no other, and leaves her next facial alone" with scenarios {
  set_time_limit(120s)
  with_tool(() => {
    (fixed, max_days, bought) = each(
      (visit("booster", "2027-10-26"), 14, [8, 5, 2, 4]),
      (visit("booster", "2027-09-28"), 11, [6, 3, 2, 2]),
      (visit("peel", "2027-11-10"), 21, [8, 1, 3, 8]),
    )

    kinds = samples.seoul_studio().recovery_days.keys()
    start_a_year(fixed.kind, max_days, List.filled_by(4, at => (kinds[at], Size(bought[at]))))
    options = "--today 2027-01-05 --fix {fixed.date}={fixed.kind}"
    run = spacing(options)
    planned = saved_course().planned
    expect planned.size == bought.sum() - 1 and planned.has(visit("facial", "2027-01-07"))
    expect run.exit_code == 0 and not run.stdout.contains("Dropped")

    expect spacing(options).exit_code == 0
    expect saved_course().planned == planned
  })
}

test "a laser that she had is recorded, though a run has moved it" with scenarios {
  with_tool(() => {
    before = plan_the_bride()
    var record = "--today 2027-01-05 --attended 2027-01-04=laser"
    var lines = "Recorded: the laser on 2027-01-04, in place of the one on 2027-04-13.\n"
    if each(true, false) {
      _ = spacing("--today 2027-01-05 --missed 2027-01-04")
    } else {
      write_course(Course { ..saved_course(), protected: [span("2027-03-13"), span("2027-01-09")] })
      _ = spacing("--today 2027-01-04")
      record = "--today 2027-01-04 --attended 2027-01-04=laser"
      lines += "Warning: recovery from the laser on 2027-01-04 reaches a protected day.\n"
    }

    run = spacing(record)
    expect run.exit_code == 0 and run.stdout.ends_with("\n\n{lines}")
    expect not run.stdout.contains("moved")
    expect saved_course().used == before[..1] and saved_course().planned == before[1..]

    expect refusal_of(record) == "she already has a used visit on 2027-01-04"
  })
}

test "a visit that came a day late takes the place of the one that she missed" with scenarios {
  with_tool(() => {
    _ = spacing("--today 2027-01-04")
    expect spacing("--today 2027-01-05 --attended 2027-01-05=laser --missed 2027-01-04")
      == CommandResult {
        stdout: """
          2027-01-05 tue  laser  1 of 3  used
          2027-02-15 mon  laser  2 of 3  planned
          2027-03-08 mon  laser  3 of 3  moved from 2027-01-25

                 bought  used  planned  unplaced
          laser       3     1        2         0

          Recorded: the laser on 2027-01-05, in place of the one on 2027-01-04.

          """,
      }
  })
}

test "a visit that can't be recorded is refused with the reason, and saves nothing" with scenarios {
  with_tool(() => {
    (attended, reason) = each(
      ("2027-01-06=laser", "2027-01-06 is still to come"),
      ("2026-01-05=laser", "2026-01-05 is before the package was bought, on 2027-01-04"),
      ("2027-01-05=peel", "she has no unused peel to record"),
      ("2027-01-05=", "must be a date, or a date and a kind"),
      ("laser", "must be a date, or a date and a kind"),
      ("2027-01-05", "no visit is planned on 2027-01-05. If she had one, use --attended DATE=KIND"),
    )

    _ = spacing("--today 2027-01-04")
    expect refusal_of("--today 2027-01-05 --attended {attended} --missed 2027-01-04")
      .contains(reason)
  })
}

test "any treatment that she can have had is recorded, and binds her whole plan" with scenarios {
  set_time_limit(120s)
  with_tool(() => {
    var recorded = 0, replaced = 0
    for seed in 0..600 {
      var world = worlds.booked_world(seed, most_fixed: if seed % 3 == 0 { 2 } else { 0 })
      var rng = random.new(seed)
      world.today = Date.from_day_number(world.today.day_number() + rng.below(4))
      world.course.missed =
        world.course.planned.map(each => each.date).filter(day => day < world.today)
      write_file("studio", json.encode(world.studio))
      write_course(world.course)

      had = Visit {
        date: Date.from_day_number(world.today.day_number() + 1 - rng.below(6)),
        kind: world.course.sessions.keys()[rng.below(3)],
      }

      run = spacing("--today {world.today} --attended {had.date}={had.kind}")
      saved = saved_course()
      if world.after_having(had) is some(after) and after.limits().has_a_plan {
        expect run.stderr == ""
        expect saved == Course { ..after.course, planned: saved.planned }
        expect after.allows(saved.planned) and after.score(saved.planned) == after.limits().score

        taken =
          world.course.planned.filter(each => each != had and not after.course.planned.has(each))
        expect run.stdout.count("Recorded:") == taken.size
        expect taken.all(each => run.stdout.contains("in place of the one on {each.date}."))
        recorded += 1
        replaced += taken.size
      } else {
        expect run.exit_code == 2 and saved == world.course
      }
    }

    expect recorded > 150 and replaced > 30
  })
}

test "naming the kind of a planned visit changes nothing, whatever else is missed" with scenarios {
  with_tool(() => {
    _ = spacing("--today 2027-01-04" + each("", " --fix 2027-01-25=laser"))
    today = each("2027-01-04", "2027-01-25")
    missed = each("2027-01-04", "2027-01-25")
    options = "--today {today} --dry-run --missed {missed} --attended 2027-01-25"
    expect spacing("{options}=laser") == spacing(options)
  })
}

test "a treatment is recorded after other attendance, and before restarts and exchanges"
    with scenarios {
  with_tool(() => {
    write_course(lasers(4))
    _ = spacing("--today 2027-01-04")
    expect refusal_of("--today 2027-01-04 --attended 2027-01-04=peel --attended 2027-01-04")
      == "she already has a used visit on 2027-01-04"

    write_course(Course { ..saved_course(), trips: [span("2027-01-20..2027-03-01")] })
    attended = "--attended 2027-01-10=laser --attended 2027-01-04"
    run = spacing("--today 2027-01-10 --exchange laser=facial --restart-kind laser {attended}")
    expect run.exit_code == 0 and run.stdout.ends_with("""

      Recorded: the laser on 2027-01-10, in place of the one on 2027-03-08.
      Exchanged: the laser on 2027-02-15 for 1 facial.
      Past the maximum: the laser on 2027-03-02 is 51 days after the laser on 2027-01-10, where the maximum is 45.
      Warning: the laser on 2027-01-10 is 6 days after the laser on 2027-01-04, where the minimum is 21.

      """)
  })
}

test "a treatment that's too close to a fixed visit needs that one released" with scenarios {
  with_tool(() => {
    _ = spacing("--today 2027-01-04 --fix 2027-01-25=laser")
    late = "--today 2027-01-05 --attended 2027-01-05=laser --missed 2027-01-04"
    expect refusal_of(late).contains("the laser fixed on 2027-01-25 can't be kept: it's too close")
    expect spacing("{late} --release 2027-01-25").exit_code == 0
  })
}

test "two desks that record the same treatment act as if they took turns" with scenarios {
  with_tool(() => {
    record = "studio course --today 2027-01-05 --attended 2027-01-05=laser"
    check_concurrent(record, record)
  })
}

test "a big day that isn't after the purchase is refused, and her visits stay" with scenarios {
  with_tool(() => {
    expect plan_the_bride().size == 14
    big_day = each("2026-05-01", "2027-01-04")
    write_course(Course { ..saved_course(), big_day: date(big_day) })
    expect refusal_of("--today 2027-01-04")
      == "the big day, {big_day}, has to be after the day of purchase, 2027-01-04"
  })
}

test "a big day just after the purchase is accepted, even once it has passed" with scenarios {
  with_tool(() => {
    write_course(Course { ..course_of([("facial", 1)]), big_day: date("2027-01-05") })
    expect spacing("--today 2027-01-06").exit_code == 1
    expect spacing("--today 2027-01-04").exit_code == 0
    expect saved_course().planned == [visit("facial", "2027-01-04")]
  })
}

fn write_studio_without(take studio: Studio, kind: Str) {
  studio.recovery_days.retain((offered, _) => offered != kind)
  studio.gaps.retain(gap => gap.from != kind and gap.to != kind)
  write_file("studio", json.encode(studio))
}

test "she can exchange all of a kind that the studio has withdrawn" with scenarios {
  with_tool(() => {
    write_course(lasers(2))
    if each(false, true) { _ = spacing("--today 2027-01-04") }
    write_studio_without(samples.seoul_studio(), "laser")
    run = spacing("--today 2027-01-04 --exchange laser=facial --exchange laser=facial")
    expect run.stderr == "" and run.exit_code == 0
    expect spacing("--today 2027-01-04") == CommandResult {
      stdout: """
        2027-01-04 mon  facial  1 of 2  planned
        2027-01-18 mon  facial  2 of 2  planned

                bought  used  planned  unplaced
        laser        0     0        0         0
        facial       2     0        2         0

        """,
    }
  })
}

test "a withdrawn kind is refused while she has any of it, used or not" with scenarios {
  with_tool(() => {
    var course = lasers(2)
    if each(false, true) { course.used.push(visit("laser", "2027-01-04")) }
    write_course(course)
    write_studio_without(samples.seoul_studio(), "laser")
    expect refusal_of("--today 2027-01-05 --exchange laser=facial")
      == "the studio has no treatment called laser"
  })
}

test "withdrawing a kind that she has none of changes no plan and no exit code" with scenarios {
  set_time_limit(120s)
  with_tool(() => {
    for seed in 0..100 {
      var world = worlds.random_world(seed)
      kind = world.course.sessions.keys()[seed % 3]
      world.course.sessions[kind] = 0
      world.course.used.retain(used => used.kind != kind)
      most_fixed = if seed % 4 < 2 { 2 } else { 0 }
      world =
        worlds.with_bookings(world, seed, has_limited_days: seed % 2 == 0, most_fixed: most_fixed)

      today = world.today
      for option in [
        "",
        " --restart-kind {kind}",
        " --fix {today}={kind}",
        " --attended {today}={kind}",
      ] {
        write_course(world.course)
        write_file("studio", json.encode(world.studio))
        offered = spacing("--today {today} --dry-run{option}")
        write_studio_without(world.studio, kind)
        withdrawn = spacing("--today {today}{option}")
        expect withdrawn.exit_code == offered.exit_code and withdrawn.stdout == offered.stdout
      }
    }
  })
}

test "a treatment on a closing day is recorded, and uses a session with no date" with scenarios {
  with_tool(() => {
    run = spacing("--today 2027-01-10 --attended 2027-01-10=laser")
    expect run.exit_code == 0 and not run.stdout.contains("Recorded:")
    expect saved_course().used == [visit("laser", "2027-01-10")]
    expect saved_course().planned == [visit("laser", "2027-02-01"), visit("laser", "2027-02-22")]
  })
}

test "treatments are recorded in the order given, and listed by date" with scenarios {
  with_tool(() => {
    days = ["2027-01-04", "2027-01-25", "2027-02-15", "2027-03-08"]
    write_course(Course { ..lasers(4), planned: days.map(day => visit("laser", day)) })

    missed = "--missed 2027-01-04 --missed 2027-01-25"
    attended = "--attended 2027-01-26=laser --attended 2027-01-05=laser"
    expect spacing("--today 2027-01-26 {missed} {attended}") == CommandResult {
      stdout: """
        2027-01-05 tue  laser  1 of 4  used
        2027-01-26 tue  laser  2 of 4  used
        2027-03-08 mon  laser  3 of 4  planned
        2027-03-29 mon  laser  4 of 4  moved from 2027-02-15

               bought  used  planned  unplaced
        laser       4     2        2         0

        Recorded: the laser on 2027-01-26, in place of the one on 2027-01-25.
        Recorded: the laser on 2027-01-05, in place of the one on 2027-01-04.

        """,
    }
  })
}

test "a treatment doesn't settle the visit of another kind that day" with scenarios {
  with_tool(() => {
    _ = plan_the_bride()
    expect refusal_of("--today 2027-01-05 --attended 2027-01-04=facial")
      == "say whether the laser on 2027-01-04 was attended or missed"
  })
}

test "a treatment can use a fixed visit that its run calls off, and not one that it releases"
    with scenarios {
  with_tool(() => {
    fixed = visit("laser", "2027-01-25")
    write_course(Course { ..lasers(1), planned: [fixed], fixed: Set.of([fixed]) })
    record = "--today 2027-01-20 --attended 2027-01-20=laser"
    expect refusal_of("{record} --release 2027-01-25")
      == "every unused laser is fixed, so call one off to record this one"

    run = spacing("{record} --missed 2027-01-25")
    expect run.exit_code == 0
    expect run.stdout.ends_with(
      "Recorded: the laser on 2027-01-20, in place of the one on 2027-01-25.\n"
    )
    expect saved_course().planned.is_empty() and saved_course().fixed.is_empty()
  })
}

test "a fixed visit of a withdrawn kind has no session left, whatever its day" with scenarios {
  with_tool(() => {
    write_course(course_of([("laser", 0), ("facial", 1)]))
    fix = "--today 2027-01-04 --fix 2027-01-10=laser"
    not_kept = "the laser fixed on 2027-01-10 can't be kept"
    expect refusal_of(fix) == "{not_kept}: the studio is closed that day"

    write_studio_without(samples.seoul_studio(), "laser")
    expect refusal_of(fix) == "{not_kept}: no session of that kind is left for it"
  })
}

test "a plan that can't be printed gives exit code 3, and is still saved" with scenarios {
  with_tool(() => {
    write_course(samples.bride())
    run = scenarios.start_command("studio course --today 2027-01-04")
    run.close_output()
    expect run.wait_for_exit(1m) == 3
    expect run.stderr().starts_with("spacing: output was lost:")
    expect saved_course().planned.size == 14
  })
}
