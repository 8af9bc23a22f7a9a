// Draws the random studios and courses on which tests compare the library with the model. Each step
// has a stream of its own, so a seed gives the same world whichever steps follow.
import random
import ./calendar { Span, Weekday }
import ./course { Course, Visit }
import ./model { World, day, number_of }
import ./studio { Gap, Studio }

pub const kinds: List<Text> = ["a", "b", "c"]

// Every small world's last valid day comes before this one.
pub const days_in_world = 24

// A small world: a few sessions of three kinds, and no plan yet.
pub fn random_world(seed: Int) -> World {
  var rng = random.new(seed)
  today = rng.below(6)
  var course = Course {
    bought_on: day(rng.below(3)),
    sessions: Map(),
    trips: random_spans(edit rng, 7),
    protected: random_spans(edit rng, 2),
    big_day: if rng.chance(0.3) { day(8 + rng.below(16)) } else { none },
    restarted_on: if rng.chance(0.2) { day(rng.below(today + 1)) } else { none },
  }

  for kind in kinds {
    used = if rng.chance(0.3) { 1 + rng.below(2) } else { 0 }
    for _ in 0..used {
      course.used.push(Visit { date: day(today - rng.below(6)), kind })
    }

    course.sessions[kind] = used + rng.below(3)
  }

  var world = World { studio: random_studio(edit rng), course, today: day(today) }
  restart_some_kinds(edit world, seed)
  world
}

// A small world with an old plan, which may or may not keep the rules.
pub fn booked_world(seed: Int, has_limited_days: Bool = false, most_fixed: Int = 0) -> World {
  with_bookings(random_world(seed), seed, has_limited_days, most_fixed)
}

pub fn with_bookings(
  take world: World,
  seed: Int,
  has_limited_days: Bool,
  most_fixed: Int,
) -> World {
  world.course.planned = random_visits(world, seed)
  if has_limited_days { limit_her_days(edit world, seed) }
  if most_fixed > 0 { fix_some(edit world, seed, most_fixed) }
  world
}

// A package of real size: two to four kinds, with three to eight sessions of each still to come.
// The gaps are short, so that the model can try every day, and the package may or may not have
// room.
pub fn long_world(seed: Int) -> World {
  var rng = random.new(seed)
  sold = copy ["a", "b", "c", "d"][..2 + rng.below(3)]
  days = 25 + rng.below(35)
  today = rng.below(10)
  var studio = Studio {
    recovery_days: Map(),
    closed_weekdays: rng.sample(Weekday.all, rng.below(3)),
    closed: random_spans(edit rng, 3, days),
    validity_days: days,
  }

  var course = Course {
    bought_on: day(0),
    sessions: Map(),
    trips: random_spans(edit rng, 9, days),
    protected: random_spans(edit rng, 2, days),
    big_day: if rng.chance(0.3) { day(days - rng.below(8)) } else { none },
    restarted_on: if rng.chance(0.2) { day(rng.below(today + 1)) } else { none },
  }

  for from in sold {
    studio.recovery_days[from] = rng.below(3)
    for to in sold {
      if rng.chance(if from == to { 0.1 } else { 0.6 }) { continue }
      min_days = if from == to { 3 + rng.below(5) } else { 1 + rng.below(4) }
      max_days: Int? = if rng.chance(0.5) { min_days + rng.below(7) } else { none }
      studio.gaps.push(Gap { from, to, min_days, max_days })
    }

    used = if rng.chance(0.3) { 1 + rng.below(2) } else { 0 }
    for _ in 0..used {
      course.used.push(Visit { date: day(rng.below(today + 1)), kind: from })
    }

    course.sessions[from] = used + 3 + rng.below(6)
  }

  World { studio, course, today: day(today) }
}

// A few sessions, in a package that lasts far longer than they need. The studio seldom opens, one
// thing may keep her away for weeks, and an old visit may be far off.
pub fn quiet_world(seed: Int) -> World {
  var rng = random.new(seed)
  var world = World {
    studio: Studio {
      recovery_days: Map.of_pairs([("a", rng.below(3)), ("b", rng.below(10))]),
      closed_weekdays: rng.sample(Weekday.all, 5 + rng.below(2)),
      validity_days: 200,
    },
    course: Course {
      bought_on: day(0),
      sessions: Map.of_pairs([("a", 1 + rng.below(4)), ("b", rng.below(2))]),
    },
    today: day(rng.below(7)),
  }

  last = 7 + rng.below(100)
  away = Span { first: day(0), last: day(last) }
  match rng.below(5) {
    0 => world.studio.closed.push(away)
    1 => world.course.trips.push(away)
    2 => world.course.protected.push(away)
    3 => world.course.missed = day(0).through(day(last))
    else => world.course.planned.push(Visit { date: day(last), kind: "a" })
  }

  world
}

// A few visits in order, which may or may not keep the rules.
pub fn random_visits(world: World, seed: Int) -> List<Visit> {
  var rng = random.stream(seed, 1), visits = List<Visit>(), number = number_of(world.today) - 1
  for kind in rng.sample(kinds + kinds, rng.below(5)) {
    if (world.course.used + visits).count(visit => visit.kind == kind)
        < (world.course.sessions.get(kind) else 0) {
      number += 1 + rng.below(4)
      visits.push(Visit { date: day(number), kind })
    }
  }

  visits
}

// Some kinds were restarted a while ago, perhaps before a visit that she's had since.
pub fn restart_some_kinds(edit world: World, seed: Int) {
  var rng = random.stream(seed, 3)
  for kind in world.course.sessions.keys() {
    if rng.chance(0.15) {
      world.course.restarted_kinds[kind] = day(number_of(world.today) - rng.below(4))
    }
  }
}

// She may be free on only some weekdays, and may want a few days' notice.
pub fn limit_her_days(edit world: World, seed: Int) {
  var rng = random.stream(seed, 4)
  if rng.chance(0.6) {
    world.course.weekdays = rng.sample(Weekday.all, 1 + rng.below(6))
  }

  if rng.chance(0.6) { world.course.notice_days = rng.below(7) }
}

// She fixes up to this many visits, on days that the calendar allows. They may not go together.
pub fn fix_some(edit world: World, seed: Int, most: Int) {
  var rng = random.stream(seed, 5)
  for _ in 0..=rng.below(most) {
    kind = rng.choice(world.course.sessions.keys()) else return
    visit = Visit { date: day(rng.below(world.studio.validity_days + 2)), kind }
    world.course.fixed.add(visit)
    if not world.is_free(visit) and rng.chance(0.95) { world.course.fixed.swap_remove(visit) }
  }
}

// She comes to the first few visits of her plan, and misses the next. She may also call off some
// later ones, and book a trip.
pub fn carry_on(edit world: World, seed: Int) {
  if world.course.planned.is_empty() { return }
  var rng = random.stream(seed, 2)
  for _ in 0..rng.below(min(world.course.planned.size, 4)) {
    world.course.used.push(world.course.planned.remove(0))
  }

  world.today = day(number_of(world.course.planned[0].date) + rng.below(2))
  for at, visit in world.course.planned {
    if at == 0 or rng.chance(0.1) { world.course.missed.push(visit.date) }
  }

  if rng.chance(0.3) {
    world.course.trips.append(random_spans(edit rng, 5, world.studio.validity_days))
  }
}

fn random_studio(edit rng: random.Rng) -> Studio {
  var studio = Studio {
    recovery_days: Map(),
    closed: random_spans(edit rng, 3),
    validity_days: 10 + rng.below(12),
  }

  for weekday in Weekday.all {
    if rng.chance(0.15) { studio.closed_weekdays.push(weekday) }
  }

  for from in kinds {
    studio.recovery_days[from] = rng.below(3)
    for to in kinds {
      if rng.chance(0.5) { continue }
      min_days = 1 + rng.below(5)
      max_days: Int? = if rng.chance(0.6) { min_days + rng.below(4) } else { none }
      studio.gaps.push(Gap { from, to, min_days, max_days })
    }
  }

  studio
}

fn random_spans(edit rng: random.Rng, longest: Int, days: Int = days_in_world) -> List<Span> {
  var spans = List<Span>()
  for _ in 0..rng.below(3) {
    first = rng.below(days)
    spans.push(Span { first: day(first), last: day(first + rng.below(longest)) })
  }

  spans
}
