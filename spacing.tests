import ./course { CourseError }
import ./model { Limits, World }
import ./shortfall { Reason }
import ./studio { Gap }
import ./samples { bride, course_of, date, seoul_studio, span, visit }
import ./worlds

fn first_plan(course: Course) -> Proposal { plan(seoul_studio(), course, course.bought_on) }

test "a series is planned as early as its gaps allow" {
  expect first_plan(course_of([("laser", 3)])).course.planned
    == [visit("laser", "2027-01-04"), visit("laser", "2027-01-25"), visit("laser", "2027-02-15")]
}

test "a bride's whole package fits before her wedding" {
  expect first_plan(bride()).course.planned.size == 14
}

test "a series waits until after a long trip, if more of it fits there" {
  course = Course { ..course_of([("laser", 4)]), trips: [span("2027-02-01..2027-03-31")] }
  planned = first_plan(course).course.planned
  expect planned.size == 4 and planned[0].date == date("2027-04-01")
}

test "an empty or expired package has an empty plan" {
  expect first_plan(course_of([])).course.planned.is_empty()
  expect first_plan(course_of([("laser", 0)])).course.planned.is_empty()
  expect plan(seoul_studio(), bride(), date("2031-01-01")).course.planned.is_empty()
}

test "a plan places as many sessions as the model can" (seed: u32) {
  world = worlds.random_world(seed)
  planned = plan(world.studio, world.course, world.today).course.planned
  expect world.allows(planned)
  expect world.score(planned) == world.limits().score
}

// The first plan, with the visits before this day attended.
fn under_way(course: Course, today: Date) -> Course {
  var planned = first_plan(course).course
  for due in copy planned.planned {
    if due.date < today { planned.attend(due.date, today) }
  }

  planned
}

test "a missed session goes to the end, if the others can then stay" {
  today = date("2027-01-25")
  course = under_way(course_of([("laser", 4)]), today)
  repaired = repair(seoul_studio(), course, [today], today)
  expect repaired.course.planned
    == [visit("laser", "2027-02-15"), visit("laser", "2027-03-08"), visit("laser", "2027-03-29")]
  expect repaired.changes == [:moved(today, visit("laser", "2027-03-29"))]
}

test "the later sessions move too, if waiting for the next would break the maximum gap" {
  today = date("2027-01-25")
  course = under_way(course_of([("booster", 3)]), today)
  expect repair(seoul_studio(), course, [today], today).course.planned
    == [visit("booster", "2027-01-26"), visit("booster", "2027-02-16")]
}

test "a visit that could stay is moved, if that lets two later ones stay" {
  later = [visit("laser", "2027-03-10"), visit("laser", "2027-03-31")]
  course = Course {
    ..course_of([("laser", 3)]),
    planned: [visit("laser", "2027-01-04")] + later,
    trips: [span("2027-01-05..2027-03-01")],
  }

  expect first_plan(course).changes == [:moved(date("2027-01-04"), visit("laser", "2027-04-21"))]
}

test "a day that was missed earlier isn't offered by a later repair" {
  today = date("2027-01-04")
  var course = first_plan(course_of([("laser", 1)])).course
  for expected in ["2027-01-05", "2027-01-06", "2027-01-07"] {
    course = repair(seoul_studio(), course, [course.planned[0].date], today).course
    expect course.planned == [visit("laser", expected)]
  }
}

test "only a planned visit can be missed" {
  course = first_plan(bride()).course
  expect repair(
    seoul_studio(),
    course,
    [date("2027-01-10")],
    course.bought_on,
  ) fails CourseError.no_visit(_)
}

test "planning again with nothing new changes nothing, however little effort is spent" {
  course = first_plan(bride()).course
  expect plan(seoul_studio(), course, course.bought_on, effort: each(0, 1_000_000)).course == course
}

test "a repair places as many sessions and keeps as many visits as the model can" (
  seed: u32,
  is_old_plan_sound: Bool,
) {
  var world = worlds.random_world(seed)
  world.course.planned = if is_old_plan_sound {
    plan(world.studio, world.course, world.today).course.planned
  } else {
    worlds.random_visits(world, seed).reversed()
  }

  missed = world.course.planned.map(visit => visit.date).filter(day => (day.day + seed) % 3 == 0)
  planned = repair(world.studio, world.course, missed, world.today).course.planned
  world.course.missed = missed
  expect world.allows(planned)
  expect world.score(planned) == world.limits().score
}

test "a missed visit can push the last session past the big day" {
  today = date("2027-01-25")
  course = under_way(Course { ..course_of([("laser", 3)]), big_day: date("2027-02-21") }, today)
  repaired = repair(seoul_studio(), course, [today], today)
  expect repaired.course.planned == [visit("laser", "2027-02-15")]
  expect repaired.changes == [:dropped(visit("laser", "2027-01-25"))]
  expect repaired.unplaced == Map.of_pairs([("laser", Shortfall { count: 1, reason: :no_time })])
}

test "sessions whose maximum gap has run out wait for a restart" {
  today = date("2027-03-02")
  var course = Course { ..course_of([("laser", 3)]), used: [visit("laser", "2027-01-04")] }
  expect plan(seoul_studio(), course, today).unplaced.get("laser")
    == Shortfall { count: 2, reason: :overdue(course.used[0]) }

  course.restart(today)
  expect plan(seoul_studio(), course, today).unplaced.is_empty()
}

test "a lapsed maximum from another kind is final only when none of that kind is left" {
  var studio = seoul_studio()
  studio.gaps.push(Gap { from: "peel", to: "facial", min_days: 2, max_days: 5 })
  peels = each(1, 2)
  course = Course {
    ..course_of([("peel", peels), ("facial", 1)]),
    used: [visit("peel", "2027-01-04")],
  }

  reason = plan(studio, course, date("2027-01-11")).unplaced.get("facial")?.reason
  expect reason == if peels == 1 { :overdue(course.used[0]) } else { none }
}

test "a session that waits for a visit which has no room isn't said to be crowded out" {
  var studio = seoul_studio()
  studio.gaps.push(Gap { from: "peel", to: "facial", min_days: 2, max_days: 5 })
  today = date("2027-01-11")
  var course = Course {
    ..course_of([("peel", 2), ("facial", 1)]),
    used: [visit("peel", "2027-01-04")],
    big_day: date("2027-01-20"),
  }

  proposal = plan(studio, course, today)
  expect proposal.course.planned.is_empty()
  expect proposal.unplaced["facial"].reason == :held_back(course.used[0])

  course.restart(today)
  expect plan(studio, course, today).course.planned == [visit("facial", "2027-01-11")]
}

test "sessions that their own maximum gap holds back aren't said to have no time" {
  today = date("2027-01-05")
  var course = Course {
    ..course_of([("laser", 4)]),
    used: [visit("laser", "2027-01-04")],
    trips: [span("2027-01-27..2027-03-20")],
  }

  expect plan(seoul_studio(), course, today).unplaced.get("laser")
    == Shortfall { count: 2, reason: :held_back(course.used[0]) }

  course.restart(today)
  expect plan(seoul_studio(), course, today).unplaced.is_empty()
}

test "a session that would fit alone is crowded out" {
  course = Course { ..course_of([("laser", 1), ("peel", 1)]), big_day: date("2027-01-16") }
  proposal = first_plan(course)
  expect proposal.is_best
  expect proposal.unplaced.values() == [Shortfall { count: 1, reason: :crowded }]
}

test "a search that's cut short doesn't say that the rest can't fit" {
  course = course_of([("laser", 8), ("peel", 8), ("booster", 6), ("facial", 10)])
  proposal = plan(seoul_studio(), course, course.bought_on, effort: 0)
  expect not proposal.is_best
  expect proposal.unplaced.any((_, shortfall) => shortfall.reason == :not_found)
  expect not proposal.unplaced.any((_, shortfall) => shortfall.reason == :crowded)
}

test "far more sessions than days are counted, and not tried one by one" {
  proposal = first_plan(course_of([("facial", 1_000_000_000_000)]))
  expect proposal.course.planned.size == 13
  expect proposal.unplaced.get("facial") == Shortfall { count: 999_999_999_987, reason: :no_time }
}

fn World.proposal(self, effort: Int = search.default_effort) -> Proposal {
  plan(@studio, @course, @today, effort)
}

fn expect_true_statements(world: World, limits: Limits, proposal: Proposal) {
  planned = proposal.course.planned
  expect world.allows(planned)
  if proposal.is_best { expect world.score(planned) == limits.score }

  // What she does next starts from this plan, so a visit that it drops would need notice again.
  saved = World { ..world, course: proposal.course }
  if proposal.gained_by_restart > 0 {
    expect planned.size == limits.score.0
    expect planned.size + proposal.gained_by_restart <= saved.restarted().limits().score.0
  }

  if proposal.gained_by_any_day > 0 {
    expect planned.size == limits.score.0
    expect planned.size + proposal.gained_by_any_day <= saved.on_any_day().limits().score.0
  }

  if proposal.gained_by_releasing > 0 {
    expect planned.size == limits.score.0
    expect planned.size + proposal.gained_by_releasing <= saved.released().limits().score.0
  }

  if proposal.restart_gains_nothing and not proposal.unplaced.is_empty() {
    expect planned.size == saved.restarted().limits().score.0
  }

  for kind, unplaced in proposal.unplaced {
    placed = planned.count(each => each.kind == kind)
    has_fixed = not world.course.fixed.is_empty()
    match unplaced.reason {
      :no_time if has_fixed => expect world.restarted().limits().most[kind] <= placed
      :held_back(used) if has_fixed => {
        expect limits.most[kind] <= placed and is_in_the_way(world, used, kind, placed)
      }
      :not_found if has_fixed => {}  // Finding the reason takes searches that may be cut short too.
      :overdue(used) => expect limits.most[kind] == 0 and world.waits_after(used, kind)
      :no_time => {
        expect limits.most[kind] <= placed
        expect world.restarted().most_alone(kind, bound_by: []) <= placed
      }
      :crowded => expect planned.size == limits.score.0 and limits.most[kind] > placed
      :held_back(used) if used.kind == kind => {
        expect world.waits_after(used, kind)
        expect limits.most[kind] <= placed < world.restarted().most_alone(kind, bound_by: [])
      }
      :held_back(used) => {
        expect planned.size == limits.score.0 and world.waits_after(used, kind)
        expect world.most_alone(kind, bound_by: [used.kind])
          <= placed
          < world.most_alone(kind, bound_by: [])
      }
      :not_found => expect not proposal.is_best
    }
  }
}

// Whether restarting this visit's kind lets more than `placed` of `kind` fit, either alone or on
// top of restarts that weren't enough.
fn is_in_the_way(world: World, used: Visit, kind: Str, placed: Int) -> Bool {
  kinds = world.course.sessions.keys()
  kinds.any(to => world.waits_after(used, to)) and any choice in 0..(1 << kinds.size) {
    var before = copy world
    for at, other in kinds {
      if ((choice >> at) & 1) == 1 { before.forgive(other) }
    }

    var after = copy before
    after.forgive(used.kind)
    before.limits().most[kind] <= placed < after.limits().most[kind]
  }
}

test "whatever the effort, the model agrees with what's said to be certain" (seed: u32) {
  world = worlds.booked_world(seed)
  expect_true_statements(world, world.limits(), world.proposal(each(0, search.default_effort)))
}

// Enough for a few narrow passes, which often leave a long series unsettled.
const little_effort = 2_000_000

// The world after its first plan has been followed for a while, and then missed.
fn after_a_miss(take world: World, seed: Int) -> World {
  world.course.planned = world.proposal(little_effort).course.planned
  worlds.carry_on(edit world, seed)
  world
}

// The seeds are fixed, since the search doesn't promise the best plan for every tight package.
test "a long series gets the model's most sessions and fewest moves" {
  set_time_limit(120s)
  seed = each(0..60)
  world = each(worlds.long_world(seed), after_a_miss(worlds.long_world(seed), seed))
  limits = world.limits()
  proposal = world.proposal()
  expect world.score(proposal.course.planned) == limits.score
  expect_true_statements(world, limits, proposal)
}

test "a search of a long series that's cut short says only what the model agrees with" (seed: u32) {
  set_time_limit(120s)
  var world = after_a_miss(worlds.long_world(seed), seed)
  worlds.restart_some_kinds(edit world, seed)
  limits = world.limits()
  for effort in [0, little_effort] {
    expect_true_statements(world, limits, world.proposal(effort))
  }
}

test "the long worlds have every reason, repairs that move several visits, and unsure plans" {
  proposals =
    List.filled_by(60, seed => after_a_miss(worlds.long_world(seed), seed).proposal(little_effort))
  reasons = proposals.flat_map(proposal => proposal.unplaced.map((_, unplaced) => unplaced.reason))
  expect reasons.any(reason => reason is :overdue(_))
  expect reasons.any(reason => reason is :held_back(_))
  expect reasons.has(each(Reason.no_time, :crowded, :not_found))
  expect proposals.count(proposal => proposal.changes.size >= 3) >= 10
  expect proposals.count(proposal => proposal.is_best) >= 30
  expect proposals.any(proposal => not proposal.is_best)
}

test "the search looks far enough ahead in a package that lasts for months" (seed: u32) {
  world = worlds.quiet_world(seed)
  expect world.score(world.proposal().course.planned) == world.limits().score
}

test "a bride's series at the sample studio are repaired as well as the model can" {
  set_time_limit(120s)
  sessions: List<(Text, Size)> = each(
    [("laser", 6), ("peel", 4)],
    [("laser", 3), ("booster", 5)],
    [("booster", 4), ("facial", 8)],
  )
  course = Course { ..bride(), sessions: Map.of_pairs(sessions) }
  world =
    after_a_miss(World { studio: seoul_studio(), course, today: course.bought_on }, each(0..4))
  limits = world.limits()
  proposal = world.proposal()
  expect proposal.is_best
  expect_true_statements(world, limits, proposal)
}

test "a visit that's already planned needs no notice, but has to be on one of her weekdays" {
  var course = Course {
    ..course_of([("facial", 1)]),
    planned: [visit("facial", "2027-01-05")],
    notice_days: 7,
  }

  expect first_plan(course).changes.is_empty()

  course.weekdays = [:wednesday]
  expect first_plan(course).course.planned == [visit("facial", "2027-01-13")]
}

test "a near day that was planned for one kind isn't given to another" {
  course = Course {
    ..course_of([("laser", 1), ("facial", 1)]),
    planned: [visit("laser", "2027-01-05")],
    protected: [span("2027-01-08")],
    big_day: date("2027-01-09"),
    notice_days: 5,
  }

  expect first_plan(course).course.planned.is_empty()
}

test "notice counts from today, even before the purchase, and may be of any length" {
  (notice_days, expected) =
    each((3, date("2027-01-04")), (4, date("2027-01-05")), (150, date("2027-05-31")))

  course = Course { ..course_of([("facial", 1)]), notice_days }
  today = date("2027-01-01")
  expect plan(seoul_studio(), course, today).course.planned
    == [Visit { date: expected, kind: "facial" }]
  expect plan(
    seoul_studio(),
    Course { ..course, notice_days: Int.max_value() },
    today,
  ).course.planned.is_empty()
}

test "a plan around her weekdays and notice is as good as the model's" (seed: u32) {
  world = worlds.booked_world(seed, has_limited_days: true)
  limits = world.limits()
  expect world.score(world.proposal().course.planned) == limits.score
  expect_true_statements(world, limits, world.proposal(each(0, search.default_effort)))
}

test "the search looks far enough ahead of a long notice" (seed: u32) {
  var world = worlds.quiet_world(seed)
  worlds.limit_her_days(edit world, seed)
  world.course.notice_days *= 25
  expect world.score(world.proposal().course.planned) == world.limits().score
}

test "a restart isn't said to bring back a dropped visit that would then need notice" {
  today = date("2027-03-02")
  course = Course {
    ..course_of([("laser", 2)]),
    used: [visit("laser", "2027-01-04")],
    planned: [visit("laser", "2027-03-03")],
    big_day: date("2027-03-10"),
    notice_days: 3,
  }

  var proposal = plan(seoul_studio(), course, today)
  expect proposal.gained_by_restart == 0 and proposal.restart_gains_nothing

  proposal.course.restart(today)
  expect plan(seoul_studio(), proposal.course, today).course.planned.is_empty()
}

// The proposal, unless it's refused. Then the model has to agree with what the refusal says.
fn checked_proposal(world: World, limits: Limits, effort: Int) -> Proposal? {
  proposal = world.proposal(effort) catch Refusal(refused) {
    expect world.course.fixed.has(refused.visit)
    if refused.obstacle is :not_found {
      expect effort < search.default_effort
    } else {
      expect not limits.has_a_plan
    }

    if refused.obstacle is :out_of_reach {
      expect world.fixed_through(refused.visit.date.day_number() - 1).limits().has_a_plan
      expect not world.fixed_through(refused.visit.date.day_number()).limits().has_a_plan
    }

    return none
  }

  expect_true_statements(world, limits, proposal)
  proposal
}

fn World.fixed_through(self, last_day: Int) -> World {
  fixed = @course.fixed.filter(each => each.date.day_number() <= last_day)
  World { ..self, course: Course { ..@course, fixed } }
}

test "a plan around fixed visits is as good as the model's, and is refused only if it has none" {
  var kept = 0, out_of_reach = 0
  for seed in 0..3_000 {
    world = worlds.booked_world(seed, has_limited_days: seed % 2 == 0, most_fixed: 3)
    limits = world.limits()
    _ = checked_proposal(world, limits, 0)
    if checked_proposal(world, limits, search.default_effort) is some(proposal) {
      expect proposal.is_best
      expect not proposal.unplaced.any((_, unplaced) => unplaced.reason == :not_found)
      if not world.course.fixed.is_empty() { kept += 1 }
    } else if world.restarted().limits().has_a_plan {
      out_of_reach += 1
    }
  }

  expect kept > 500 and out_of_reach > 50
}

fn long_world_with_diary(seed: Int) -> World {
  var world = worlds.long_world(seed)
  if seed % 2 == 0 { world = after_a_miss(world, seed) }
  if seed % 3 == 0 { worlds.limit_her_days(edit world, seed) }
  worlds.fix_some(edit world, seed, 3)
  world
}

test "a long series around fixed visits gets the model's most sessions and fewest moves" {
  set_time_limit(120s)
  world = long_world_with_diary(each(0..40))
  limits = world.limits()
  if checked_proposal(world, limits, search.default_effort) is some(proposal) {
    expect world.score(proposal.course.planned) == limits.score
  }
}

test "a search around fixed visits that's cut short refuses no saved plan, and says nothing false" (
  seed: u32,
) {
  set_time_limit(120s)
  var world = long_world_with_diary(seed)
  limits = world.limits()
  _ = checked_proposal(world, limits, 0)
  world.course = (checked_proposal(world, limits, little_effort) else return).course
  again = world.proposal(effort: 0).course.planned
  expect again == world.course.planned or again.size > world.course.planned.size
}

test "the search looks as far ahead as a fixed visit, and beyond it" (seed: u32) {
  var world = worlds.quiet_world(seed)
  world.course.fix(Visit {
    date: world.today.plus_days(seed % 180) else panic("it's soon"),
    kind: "a",
  })

  world.studio.closed_weekdays = []
  limits = world.limits()
  if checked_proposal(world, limits, search.default_effort) is some(proposal) {
    expect proposal.is_best
  }
}

test "a session can't take the place of a visit that a fixed one needs, until a restart" {
  today = date("2027-02-15")
  var course = Course {
    ..course_of([("laser", 3), ("peel", 1)]),
    used: [visit("laser", "2027-01-04")],
    fixed: Set.of([visit("laser", "2027-04-03")]),
    trips: [span("2027-02-22..2027-04-02")],
    big_day: date("2027-04-10"),
  }

  // A laser on 17 or 18 February leaves no day for the peel.
  expect plan(seoul_studio(), course, today).unplaced.get("peel")
    == Shortfall { count: 1, reason: :held_back(course.used[0]) }

  course.restart(today)
  expect plan(seoul_studio(), course, today).unplaced.values()
    == [Shortfall { count: 1, reason: :crowded }]
}

test "a session isn't said to be able to take the place of a fixed visit" {
  course = Course {
    ..course_of([("laser", 1), ("peel", 1)]),
    fixed: Set.of([visit("laser", "2027-01-05")]),
    big_day: date("2027-01-16"),
  }

  expect first_plan(course).unplaced.get("peel") == Shortfall { count: 1, reason: :no_time }
}

test "series that have to stretch to their fixed visits leave room for the rest, in a narrow search" {
  course = Course {
    ..course_of([("laser", 4), ("booster", 5), ("peel", 4), ("facial", 10)]),
    used: [visit("laser", "2027-01-04"), visit("booster", "2027-01-11")],
    fixed: Set.of([visit("laser", "2027-05-10"), visit("booster", "2027-05-24")]),
  }

  expect plan(seoul_studio(), course, date("2027-01-12"), little_effort).unplaced.is_empty()
}

test "a search that misses a plan for her fixed visits says that it was cut short" {
  var missed = 0
  for seed in 0..400 {
    var world = worlds.long_world(seed)
    worlds.fix_some(edit world, seed, 4)
    _ = world.proposal(effort: 0) catch Refusal(refused) {
      if refused.obstacle is :not_found or refused.obstacle is :out_of_reach {
        _ = world.proposal(little_effort) catch _ { continue }
        expect refused.obstacle is :not_found
        missed += 1
      }

      continue
    }
  }

  expect missed > 0
}

fn expect_no_simple_gain(world: World) {
  for effort in [0, little_effort] {
    proposal = world.proposal(effort) catch Refusal(_) { continue }
    expect world.simple_gains(proposal.course.planned).first() is none
  }
}

test "no small plan lacks a session or an old date that could simply be given" {
  for seed in 0..3_000 {
    most_fixed = if seed % 3 == 0 { 3 } else { 0 }
    world = worlds.booked_world(seed, has_limited_days: seed % 2 == 0, most_fixed: most_fixed)
    expect_no_simple_gain(world)
  }
}

test "no long plan lacks a session or an old date that could simply be given" (seed: u32) {
  set_time_limit(120s)
  expect_no_simple_gain(worlds.long_world(seed))
  expect_no_simple_gain(after_a_miss(worlds.long_world(seed), seed))
  expect_no_simple_gain(long_world_with_diary(seed))
  expect_no_simple_gain(worlds.quiet_world(seed))
}
