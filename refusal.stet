// Says which fixed visit can't be kept, and why.

pub module

import time { Date, days_between }
import ./board { Board }
import ./course { Course, Visit, count_of }
import ./obstacles
import ./rules
import ./search
import ./studio { Studio }

// A fixed visit that's at fault. No plan is made until it's released, or the obstacle is gone.
pub data Refusal { visit: Visit, obstacle: Obstacle }

pub type Obstacle = obstacles.Obstacle

pub Refusal is Shown {
  fn text(self) -> Text {
    fixed = "the {@visit.kind} fixed on {@visit.date}"
    reason: Text = match @obstacle {
      :not_in_package => "the package has no such treatment"
      :none_left => "no session of that kind is left for it"
      :in_the_past => "that day has passed"
      :outside_validity => "the package isn't valid that day"
      :closed => "the studio is closed that day"
      :away => "she's on a trip that day"
      :missed => "a visit was missed or called off that day"
      :protected_day => "it or its recovery touches a protected day"
      :big_day => "it and its recovery have to be over before the big day"
      :too_close(earlier, minimum) =>
        "it's too close to the {earlier.kind} on {earlier.date}, where the minimum gap is {minimum}"
      :out_of_reach => "no plan leads up to it within the maximum gaps"
      :not_found => return "the search was cut short before it found a plan that keeps {fixed}"
    }

    "{fixed} can't be kept: {reason}"
  }
}

// Refuses a fixed visit that breaks a rule which no other visit could mend. That's every rule but
// the maximum gaps. The course has to be valid for this studio and this day.
internal fn validate(studio: Studio, course: Course, today: Date) fails Refusal {
  claim if fails Refusal(refused) { course.fixed.has(refused.visit) }

  fixed = course.fixed.keys()
  for at, visit in fixed {
    if obstacle_to(studio, course, visit, fixed[..at], today) is some(obstacle) {
      fail Refusal { visit, obstacle }
    }
  }

  if first_too_close(studio, course) is some(refused) { fail refused }
}

// What rules this visit out, whatever its gaps. Those that she fixed before it get a session first.
fn obstacle_to(
  studio: Studio,
  course: Course,
  visit: Visit,
  fixed_before: [Visit],
  today: Date,
) -> Obstacle? {
  kind = visit.kind
  if not course.sessions.has(kind) { return :not_in_package }

  // The calendar can't judge a withdrawn kind, whose recovery is unknown. But a valid course has no
  // sessions of one, so none is left for it.
  is_offered = studio.recovery_days.has(kind)
  if is_offered and rules.calendar_obstacle(studio, course, visit, today) is some(obstacle) {
    return obstacle
  }

  taken = count_of(course.used, kind) + count_of(fixed_before, kind)
  if taken >= course.bought(kind) { :none_left } else { none }
}

// The earliest fixed visit that's within the minimum gap after one that's used or fixed.
fn first_too_close(studio: Studio, course: Course) -> Refusal? {
  visits = course.used + course.fixed.keys().sorted_by(visit => visit.date)
  for at in course.used.size..visits.size {
    visit = visits[at]
    for earlier in visits[..at] {
      minimum = studio.min_gap(earlier.kind, visit.kind)
      if days_between(earlier.date, visit.date) < minimum {
        return Refusal { visit, obstacle: :too_close(earlier, minimum) }
      }
    }
  }

  none
}

// The earliest fixed visit for which no plan is found, along with those before it. The later ones
// are left out, since a plan that's cut off after any visit is still sound.
internal fn first_unreached(studio: Studio, course: Course, today: Date, effort: Int) -> Refusal {
  claim course.fixed.has(result.visit)

  var so_far = Course { ..course, fixed: Set() }
  for visit in course.fixed.keys().sorted_by(visit => visit.date) {
    so_far.fix(visit)
    match search.any_order(Board.new(studio, so_far, today), effort) {
      :found(_) => {}
      :impossible => return Refusal { visit, obstacle: :out_of_reach }
      :cut_short => return Refusal { visit, obstacle: :not_found }
    }
  }

  panic("the last of those searches is the one that found no plan")
}
