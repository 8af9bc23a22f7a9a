// Packages that list a kind which the studio no longer offers.
import json
import server/scenarios { CommandResult, write_file }
import spacing/studio { Studio }
import /samples { course_of, visit }
import /worlds
import ../main { lasers, refusal_of, spacing, with_tool, write_course }

fn write_studio_without(take studio: Studio, kind: Str) {
  studio.recovery_days.retain((offered, _) => offered != kind)
  studio.gaps.retain(gap => gap.from != kind and gap.to != kind)
  write_file("studio", json.encode(studio))
}

test "she can exchange all of a kind that the studio has withdrawn" with scenarios {
  with_tool(() => {
    write_course(lasers(2))
    if each(false, true) { _ = spacing("--today 2027-01-04") }
    write_studio_without(samples.seoul_studio(), "laser")
    run = spacing("--today 2027-01-04 --exchange laser=facial --exchange laser=facial")
    expect run.stderr == "" and run.exit_code == 0
    expect spacing("--today 2027-01-04") == CommandResult {
      stdout: """
        2027-01-04 mon  facial  1 of 2  planned
        2027-01-18 mon  facial  2 of 2  planned

                bought  used  planned  unplaced
        laser        0     0        0         0
        facial       2     0        2         0

        """,
    }
  })
}

test "a withdrawn kind is refused while she has any of it, used or not" with scenarios {
  with_tool(() => {
    var course = lasers(2)
    if each(false, true) { course.used.push(visit("laser", "2027-01-04")) }
    write_course(course)
    write_studio_without(samples.seoul_studio(), "laser")
    expect refusal_of("--today 2027-01-05 --exchange laser=facial")
      == "the studio has no treatment called laser"
  })
}

test "a fixed visit of a withdrawn kind has no session left, whatever its day" with scenarios {
  with_tool(() => {
    write_course(course_of([("laser", 0), ("facial", 1)]))
    fix = "--today 2027-01-04 --fix 2027-01-10=laser"
    not_kept = "the laser fixed on 2027-01-10 can't be kept"
    expect refusal_of(fix) == "{not_kept}: the studio is closed that day"

    write_studio_without(samples.seoul_studio(), "laser")
    expect refusal_of(fix) == "{not_kept}: no session of that kind is left for it"
  })
}

test "withdrawing a kind that she has none of changes no plan and no exit code" with scenarios {
  set_time_limit(120s)
  with_tool(() => {
    for seed in 0..100 {
      var world = worlds.random_world(seed)
      kind = world.course.sessions.keys()[seed % 3]
      world.course.sessions[kind] = 0
      world.course.used.retain(used => used.kind != kind)
      most_fixed = if seed % 4 < 2 { 2 } else { 0 }
      world =
        worlds.with_bookings(world, seed, has_limited_days: seed % 2 == 0, most_fixed: most_fixed)

      today = world.today
      for option in [
        "",
        " --restart-kind {kind}",
        " --fix {today}={kind}",
        " --attended {today}={kind}",
      ] {
        write_course(world.course)
        write_file("studio", json.encode(world.studio))
        offered = spacing("--today {today} --dry-run{option}")
        write_studio_without(world.studio, kind)
        withdrawn = spacing("--today {today}{option}")
        expect withdrawn.exit_code == offered.exit_code and withdrawn.stdout == offered.stdout
      }
    }
  })
}
