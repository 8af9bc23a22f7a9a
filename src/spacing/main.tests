// These tests run the real main on a simulated machine. Those here cover a plain run and its files.
// Those in tests/ cover a subject each, and share the helpers below.
import json
import server/scenarios {
  CommandResult, check_all_or_nothing, check_concurrent, read_file, run_command, write_file,
}
import /samples { course_of, date, span, visit }

// The scene starts with the sample studio, and 3 lasers that have no plan yet.
pub fn with_tool(scene: fn()) {
  scenarios.run(main, autostart: false, files: [], () => {
    write_file("studio", samples.studio_json)
    write_course(lasers(3))
    scene()
  })
}

pub fn spacing(options: Str) -> CommandResult { run_command("studio course {options}") }

// Expects the run to be refused, with nothing printed or saved, and returns the reason.
pub fn refusal_of(options: Str) -> Text {
  before = read_file("course")
  run = spacing(options)
  expect run.exit_code == 2 and run.stdout == "" and read_file("course") == before
  expect run.stderr.starts_with("spacing: ") and run.stderr.ends_with("\n")
  run.stderr.trim_prefix("spacing: ").trim_suffix("\n")
}

pub fn write_course(course: Course) { write_file("course", json.encode(course)) }

pub fn saved_course() -> Course {
  json.decode_strict<Course>(read_file("course") else panic("it was saved"))
}

pub fn plan_the_bride() -> List<Visit> {
  write_course(samples.bride())
  _ = spacing("--today 2027-01-04")
  saved_course().planned
}

pub fn lasers(count: Size) -> Course { course_of([("laser", count)]) }

pub fn one_laser_used() -> Course { Course { ..lasers(3), used: [visit("laser", "2027-01-04")] } }

pub fn saturday_lasers(big_day: Str) -> Course {
  Course { ..lasers(3), weekdays: [:saturday], big_day: date(big_day) }
}

pub fn out_of_reach(day: Str) -> Text {
  "the laser fixed on {day} can't be kept: no plan leads up to it within the maximum gaps"
}

test "a course is planned, saved and repaired" with scenarios {
  with_tool(() => {
    expect spacing("--today 2027-01-04").exit_code == 0
    repaired = spacing("--today 2027-01-26 --attended 2027-01-04 --missed 2027-01-25")
    expect repaired == CommandResult {
      stdout: """
        2027-01-04 mon  laser  1 of 3  used
        2027-02-15 mon  laser  2 of 3  planned
        2027-03-08 mon  laser  3 of 3  moved from 2027-01-25

               bought  used  planned  unplaced
        laser       3     1        2         0

        """,
    }

    expect spacing("--today 2027-01-27").stdout
      == repaired.stdout.replace("moved from 2027-01-25", "planned")
  })
}

test "the days that she called off are remembered from one run to the next" with scenarios {
  with_tool(() => {
    write_course(lasers(1))
    _ = spacing("--today 2027-01-04")
    _ = spacing("--today 2027-01-04 --missed 2027-01-04")
    expect spacing("--today 2027-01-04 --missed 2027-01-05").stdout
      .starts_with("2027-01-06 wed  laser  1 of 1  moved from 2027-01-05\n")
  })
}

test "a warning about used visits changes no exit code" with scenarios {
  with_tool(() => {
    used = [visit("laser", "2027-01-04"), visit("laser", "2027-01-11")]
    write_course(Course { ..lasers(3), used })
    warned = spacing("--today 2027-01-12")
    expect warned.exit_code == 0 and warned.stdout.count("Warning:") == 1
    expect spacing("--today 2027-01-13").stdout.count("Warning:") == 1
  })
}

test "a dry run prints the same plan, and saves nothing" with scenarios {
  with_tool(() => {
    before = read_file("course")
    tried = spacing("--today 2027-01-04 --dry-run")
    expect read_file("course") == before
    expect spacing("--today 2027-01-04") == tried
  })
}

test "a run that's refused leaves the course as it was" with scenarios {
  with_tool(() => {
    _ = spacing("--today 2027-01-04")
    expect refusal_of("--today 2027-01-26 --attended 2027-01-04")
      == "say whether the laser on 2027-01-25 was attended or missed"
    expect refusal_of("--today 2027-01-04 --attended 2027-01-04 --missed 2027-01-04")
      == "no visit is planned on 2027-01-04"
    expect refusal_of("--today 2027-01-04 --attended 2027-01-25")
      == "2027-01-25 is still to come, so nothing can have happened on it"
  })
}

// The other tests have the program's own types write their files, so wouldn't notice a new format.
test "a file that was typed, or saved by an earlier version, is read" with scenarios {
  with_tool(() => {
    write_file(
      "course",
      """
        \{
          "bought_on": "2027-01-04",
          "sessions": \{"laser": 2},
          "trips": ["2027-03-20..2027-03-28"],
          "weekdays": ["saturday"],
          "big_day": "2027-05-01",
          "restarted_on": "2027-03-02",
          "used": [\{"date": "2027-01-04", "kind": "laser"}],
          "planned": [\{"date": "2027-03-13", "kind": "laser"}]
        }
        """,
    )

    expect spacing("--today 2027-03-09").exit_code == 0
    expect saved_course() == Course {
      ..lasers(2),
      trips: [span("2027-03-20..2027-03-28")],
      weekdays: [:saturday],
      big_day: date("2027-05-01"),
      restarted_on: date("2027-03-02"),
      used: [visit("laser", "2027-01-04")],
      planned: [visit("laser", "2027-03-13")],
    }
  })
}

test "a missing file, a misspelled field and an unknown kind are refused" with scenarios {
  with_tool(() => {
    expect run_command("studio nobody --today 2027-01-04")
      == CommandResult { exit_code: 2, stderr: "spacing: \"nobody\": no such file or folder\n" }

    write_file("course", `{"bought_on": "2027-01-04", "protect": ["2027-01-05"], "sessions": {}}`)
    expect refusal_of("--today 2027-01-04")
      == "course: line 1: protect isn't allowed here. Did you mean protected?"

    write_course(course_of([("lazer", 3)]))
    expect refusal_of("--today 2027-01-04") == "the studio has no treatment called lazer"
  })
}

test "a damaged studio, an overdrawn course and a mistyped option are refused" with scenarios {
  with_tool(() => {
    expect refusal_of("--today 2027-01-04 --mised 2027-01-04").contains("--mised")

    write_course(Course { ..lasers(3), used: [visit("peel", "2027-01-04")] })
    expect refusal_of("--today 2027-01-04")
      == "more peel sessions are used or planned than were bought"

    write_file("studio", samples.studio_json.replace(`"to": "booster"`, `"to": "peel"`))
    expect refusal_of("--today 2027-01-04") == "the gap from laser to peel is given twice"

    write_file("studio", samples.studio_json.replace(`"max_days": 45`, `"max_day": 45`))
    expect refusal_of("--today 2027-01-04")
      == `studio: "gaps[0]": line 4: max_day isn't allowed here. Did you mean max_days?`
  })
}

test "no weekdays at all, or a negative notice, is refused" with scenarios {
  with_tool(() => {
    (contents, message) = each(
      (
        `{"bought_on": "2027-01-04", "sessions": {"laser": 3}, "weekdays": []}`,
        `course: "weekdays": can't be empty`,
      ),
      (
        `{"bought_on": "2027-01-04", "sessions": {"laser": 3}, "notice_days": -1}`,
        `course: "notice_days": must be at least 0`,
      ),
    )

    write_file("course", contents)
    expect refusal_of("--today 2027-01-04") == message
  })
}

test "a big day that isn't after the purchase is refused, and her visits stay" with scenarios {
  with_tool(() => {
    expect plan_the_bride().size == 14
    big_day = each("2026-05-01", "2027-01-04")
    write_course(Course { ..saved_course(), big_day: date(big_day) })
    expect refusal_of("--today 2027-01-04")
      == "the big day, {big_day}, has to be after the day of purchase, 2027-01-04"
  })
}

test "a big day just after the purchase is accepted, even once it has passed" with scenarios {
  with_tool(() => {
    write_course(Course { ..course_of([("facial", 1)]), big_day: date("2027-01-05") })
    expect spacing("--today 2027-01-06").exit_code == 1
    expect spacing("--today 2027-01-04").exit_code == 0
    expect saved_course().planned == [visit("facial", "2027-01-04")]
  })
}

test "two desks that change one course act as if they took turns" with scenarios {
  with_tool(() => {
    _ = spacing("--today 2027-01-04")
    check_concurrent(
      "studio course --today 2027-01-04 --attended 2027-01-04",
      "studio course --today 2027-01-04 --missed 2027-01-25",
    )
  })
}

test "whatever fails, the file holds the old course or the new one" with scenarios {
  with_tool(() => check_all_or_nothing("studio course --today 2027-01-04"))
}

test "a plan that can't be printed gives exit code 3, and is still saved" with scenarios {
  with_tool(() => {
    write_course(samples.bride())
    run = scenarios.start_command("studio course --today 2027-01-04")
    run.close_output()
    expect run.wait_for_exit(1m) == 3
    expect run.stderr().starts_with("spacing: output was lost:")
    expect saved_course().planned.size == 14
  })
}
