// Says which fixed visit can't be kept, and why.

pub module

import time { Date, days_between }
import ./board { Board }
import ./course { Course, Visit, count_of }
import ./promises { can_come, heals_in_time }
import ./search
import ./studio { Studio }

// A fixed visit that's at fault. No plan is made until it's released, or the obstacle is gone.
pub data Refusal { visit: Visit, obstacle: Obstacle }

pub type Obstacle =
  | not_in_package
  // Her other sessions of its kind are all used or fixed.
  | none_left
  | in_the_past
  | outside_validity
  | closed
  | away
  | missed
  | protected_day
  | big_day
  // It's within the minimum gap after this visit, which is used or fixed.
  | too_close(earlier: Visit, minimum: Int)
  // No plan that keeps the earlier fixed visits leads up to it within the maximum gaps.
  | out_of_reach
  // The search found no such plan, but ran out of effort before it could rule one out.
  | not_found

pub Refusal is Shown {
  fn text(self) -> Text {
    fixed = "the {@visit.kind} fixed on {@visit.date}"
    reason: Text = match @obstacle {
      :not_in_package => "the package has no such treatment"
      :none_left => "no session of that kind is left for it"
      :in_the_past => "that day has passed"
      :outside_validity => "the package isn't valid that day"
      :closed => "the studio is closed that day"
      :away => "she's on a trip that day"
      :missed => "a visit was missed or called off that day"
      :protected_day => "it or its recovery touches a protected day"
      :big_day => "it and its recovery have to be over before the big day"
      :too_close(earlier, minimum) =>
        "it's too close to the {earlier.kind} on {earlier.date}, where the minimum gap is {minimum}"
      :out_of_reach => "no plan leads up to it within the maximum gaps"
      :not_found => return "the search was cut short before it found a plan that keeps {fixed}"
    }

    "{fixed} can't be kept: {reason}"
  }
}

// Refuses a fixed visit that breaks a rule which no other visit could mend. That's every rule but
// the maximum gaps. The course has to be valid for this studio and this day.
internal fn validate(studio: Studio, course: Course, today: Date) fails Refusal {
  claim if fails Refusal(refused) { course.fixed.has(refused.visit) }

  fixed = course.fixed.keys()
  for at, visit in fixed {
    if not course.sessions.has(visit.kind) { fail Refusal { visit, obstacle: :not_in_package } }

    // A valid course has no sessions of a kind that's withdrawn, and its recovery is unknown.
    if not studio.recovery_days.has(visit.kind) { fail Refusal { visit, obstacle: :none_left } }
    if in_the_calendar(studio, course, visit, today) is some(obstacle) {
      fail Refusal { visit, obstacle }
    }

    if count_of(course.used, visit.kind) + count_of(fixed[..=at], visit.kind)
        > course.bought(visit.kind) {
      fail Refusal { visit, obstacle: :none_left }
    }
  }

  visits = course.used + fixed.sorted_by(visit => visit.date)
  for at in course.used.size..visits.size {
    visit = visits[at]
    for earlier in visits[..at] {
      minimum = studio.min_gap(earlier.kind, visit.kind)
      if days_between(earlier.date, visit.date) < minimum {
        fail Refusal { visit, obstacle: :too_close(earlier, minimum) }
      }
    }
  }
}

// The earliest fixed visit for which no plan is found, along with those before it. The later ones
// are left out, since a plan that's cut off after any visit is still sound.
internal fn first_unreached(studio: Studio, course: Course, today: Date, effort: Int) -> Refusal {
  claim course.fixed.has(result.visit)

  var so_far = Course { ..course, fixed: Set() }
  for visit in course.fixed.keys().sorted_by(visit => visit.date) {
    so_far.fix(visit)
    match search.any_order(Board.new(studio, so_far, today), effort) {
      :found(_) => {}
      :impossible => return Refusal { visit, obstacle: :out_of_reach }
      :cut_short => return Refusal { visit, obstacle: :not_found }
    }
  }

  panic("the last of those searches is the one that found no plan")
}

fn in_the_calendar(studio: Studio, course: Course, visit: Visit, today: Date) -> Obstacle? {
  claim (result is none)
    == (heals_in_time(studio, course, visit) and can_come(studio, course, visit.date, today))

  date = visit.date
  recovery = studio.recovery(visit.kind)
  if date < today { return :in_the_past }
  if not (0 <= days_between(course.bought_on, date) < studio.validity_days) {
    return :outside_validity
  }

  if not studio.is_open(date) { return :closed }
  if course.trips.any(trip => trip.has(date)) { return :away }
  if course.missed.has(date) { return :missed }
  if course.protected.any(span => span.is_touched(date, recovery)) { return :protected_day }
  if course.big_day is some(big_day) and days_between(date, big_day) <= recovery { return :big_day }
  none
}
