// Lifting maximum gaps, with --restart and --restart-kind.
import json
import random
import server/scenarios { CommandResult, write_file }
import spacing/course { Course }
import /samples { course_of, date, span, visit }
import /worlds
import ../main { lasers, refusal_of, saved_course, spacing, with_tool, write_course }

const after_the_miss = "--today 2027-03-09 --missed 2027-03-08"

// Her lasers are overdue, and she has missed a booster that isn't.
fn overdue_lasers() -> Course {
  Course {
    ..course_of([("laser", 3), ("booster", 2)]),
    trips: [span("2027-03-20..2027-03-28")],
    used: [visit("laser", "2027-01-04"), visit("booster", "2027-02-15")],
    planned: [
      visit("booster", "2027-03-08"),
      visit("laser", "2027-03-15"),
      visit("laser", "2027-04-05"),
    ],
  }
}

fn long_waits(run: CommandResult) -> List<Text> {
  samples.lines_starting(run.stdout, "Past the maximum")
}

test "unplaced sessions give exit code 1, and a restart brings them back" with scenarios {
  with_tool(() => {
    _ = spacing("--today 2027-01-04")
    late =
      spacing("--today 2027-03-02 --attended 2027-01-04 --missed 2027-01-25 --missed 2027-02-15")
    expect late.exit_code == 1 and late.stdout.contains("Unplaced: laser 2 to 3 of 3.")

    expect spacing("--today 2027-03-02 --restart").exit_code == 0
    expect spacing("--today 2027-03-02").stdout.contains("2027-03-23 tue  laser  3 of 3  planned")
  })
}

test "a restart that's asked for on the day of a visit works on that day" with scenarios {
  with_tool(() => {
    _ = spacing("--today 2027-01-04")
    write_course(Course { ..saved_course(), trips: [span("2027-01-20..2027-03-01")] })
    expect spacing("--today 2027-01-04 --attended 2027-01-04").stdout.contains("only a restart")

    expect spacing("--today 2027-01-04 --restart").exit_code == 0
    expect spacing("--today 2027-01-04").stdout.contains("2027-03-02 tue  laser  2 of 3  planned")
  })
}

test "a restart lifts the gap after a visit that's recorded in the same run" with scenarios {
  with_tool(() => {
    write_course(Course {
      ..lasers(3),
      planned: [visit("laser", "2027-01-04")],
      trips: [span("2027-01-20..2027-03-01")],
    })

    restart = each("--restart", "--restart-kind laser")
    expect spacing("--today 2027-01-04 --attended 2027-01-04 {restart}").exit_code == 0
    expect saved_course().planned == [visit("laser", "2027-03-02"), visit("laser", "2027-03-23")]
  })
}

test "a new or a saved restart is followed by a line for each wait past a maximum" with scenarios {
  with_tool(() => {
    (course, option) = each(
      (overdue_lasers(), " --restart"),
      (Course { ..overdue_lasers(), restarted_on: date("2027-03-02") }, ""),
    )

    write_course(course)
    expect spacing(after_the_miss + option) == CommandResult {
      stdout: """
        2027-01-04 mon  laser    1 of 3  used
        2027-02-15 mon  booster  1 of 2  used
        2027-03-15 mon  laser    2 of 3  planned
        2027-03-29 mon  booster  2 of 2  moved from 2027-03-08
        2027-04-05 mon  laser    3 of 3  planned

                 bought  used  planned  unplaced
        laser         3     1        2         0
        booster       2     1        1         0

        Past the maximum: the laser on 2027-03-15 is 70 days after the laser on 2027-01-04, where the maximum is 45.
        Past the maximum: the booster on 2027-03-29 is 42 days after the booster on 2027-02-15, where the maximum is 35.

        """,
    }
  })
}

test "a restart of her lasers leaves the booster's maximum in force" with scenarios {
  with_tool(() => {
    write_course(overdue_lasers())
    restarted = spacing("{after_the_miss} --restart-kind laser")
    expect restarted.exit_code == 0 and restarted.stdout.count("moved from") == 2

    planned = saved_course().planned
    expect planned.any(visit => visit.kind == "booster" and visit.date <= date("2027-03-19"))
    second = planned.first_where(visit => visit.kind == "laser") else panic("they're all placed")
    expect long_waits(restarted).size == 1
    expect long_waits(restarted)[0].starts_with("Past the maximum: the laser on {second.date} is")

    again = spacing("--today 2027-03-09")
    expect saved_course().planned == planned
    expect long_waits(again) == long_waits(restarted)
  })
}

test "a kind's restart still counts after another kind's" with scenarios {
  with_tool(() => {
    write_course(overdue_lasers())
    first = spacing("{after_the_miss} --restart-kind booster")
    expect first.exit_code == 1 and long_waits(first).is_empty()
    expect first.stdout.ends_with("""
      Unplaced: laser 2 to 3 of 3. The maximum gap after the laser on 2027-01-04 can't be kept, and only a restart would lift it.
      A restart would make room for 2 more sessions.

      """)

    write_course(Course { ..saved_course(), trips: [span("2027-03-09..2027-03-28")] })
    second = spacing("--today 2027-03-09 --restart-kind laser")
    expect second.exit_code == 0 and long_waits(second).size == 2
    for kind in ["laser", "booster"] {
      expect second.stdout.contains("Past the maximum: the {kind} on")
    }
  })
}

test "several kinds can be restarted at once" with scenarios {
  with_tool(() => {
    write_course(overdue_lasers())
    expect spacing("{after_the_miss} --restart-kind laser --restart-kind booster --dry-run")
      == spacing("{after_the_miss} --restart")
  })
}

test "a kind that isn't in her package can't be restarted" with scenarios {
  with_tool(() => {
    write_course(overdue_lasers())
    expect refusal_of("{after_the_miss} --restart-kind laser --restart-kind peel")
      == "the package has no treatment called peel"
  })
}

test "a kind's restart doesn't lift the gap after a visit later that day" with scenarios {
  with_tool(() => {
    planned = [visit("laser", "2027-03-02"), visit("laser", "2027-03-23")]
    write_course(Course { ..lasers(3), used: [visit("laser", "2027-01-04")], planned })

    expect long_waits(spacing("--today 2027-03-02 --restart-kind laser")) == [
      "Past the maximum: the laser on 2027-03-02 is 57 days after the laser on 2027-01-04, where the maximum is 45.",
    ]
    expect saved_course().planned == planned

    write_course(Course { ..saved_course(), trips: [span("2027-03-10..2027-04-30")] })
    late = spacing("--today 2027-03-03 --attended 2027-03-02")
    expect late.exit_code == 1 and long_waits(late).is_empty()
    expect late.stdout.contains("laser 3 of 3. The maximum gap after the laser on 2027-03-02 can't")
  })
}

test "whichever kinds are restarted, no wait from another passes its maximum" with scenarios {
  with_tool(() => {
    var lifted = 0
    for seed in 0..150 {
      var world = worlds.random_world(seed), rng = random.new(seed), restarted = List<Text>()
      world.course = Course { ..world.course, restarted_on: none, restarted_kinds: Map() }
      write_file("studio", json.encode(world.studio))
      write_file("course", json.encode(world.course))
      for kind in rng.sample(world.course.sessions.keys(), 2) {
        restarted.push(kind)
        expect spacing("--today {world.today} --restart-kind {kind}").stderr == ""
        planned = saved_course().planned
        for wait in world.long_waits(planned) {
          expect restarted.has(wait.earlier.kind) and world.course.used.has(wait.earlier)
          lifted += 1
        }

        // And every gap from those kinds is lifted, including the first kind's in the second run.
        world.forgive(kind)
        expect planned.size == world.limits().score.0
      }
    }

    expect lifted > 10
  })
}
