// The library's entry: proposes dates for a course.

pub module

import time { Date }
import ./advice { Adviser }
import ./board { Board }
import ./breaches { Breach }
import ./changes { Change }
import ./course { Course, CourseError, Visit }
import ./promises {
  has_clear_gaps, has_true_records, is_covered, is_diary_kept, is_past_maximum, is_settled,
  is_since_restart, is_too_close,
}
import ./refusal { Refusal }
import ./rules
import ./search { Found }
import ./shortfall { Shortfall }
import ./studio { Kind, Studio, StudioError }

pub data Proposal {
  // The course with its new plan.
  course: Course,
  // How that differs from the plan that it had.
  changes: List<Change>,
  // The kinds that have sessions with no date.
  unplaced: Map<Kind, Shortfall>,
  // How many more sessions a restart of every kind would place. It's 0 unless it's certain that no
  // more fit without one, so that a studio's rule is never lifted just because the search was cut
  // short.
  gained_by_restart: Size,
  // Whether it's certain that restarting every kind would place no more sessions.
  restart_gains_nothing: Bool,
  // How many more sessions would be placed if she came on any weekday, without notice. It too is 0
  // unless it's certain that no more fit as things are.
  gained_by_any_day: Size,
  // The same, if she released all of her fixed visits.
  gained_by_releasing: Size,
  // The planned waits that are longer than a maximum gap, which only a restart allows. They're in
  // order of the later visit's date, and then the earlier's.
  past_maximum: List<Breach>,
  // The pairs of used visits that were closer than their minimum gap, in the same order.
  too_close: List<Breach>,
  // Used visits whose recovery reaches a protected day, as when the day was protected afterward.
  clashes: List<Visit>,
  // Whether it's certain that no plan places more sessions, or as many with fewer moves.
  is_best: Bool,
}

// Plans as many of the unused sessions as will fit, from today on. If the course has a plan
// already, it moves as few of those visits as it can. Whatever the effort, no session could be
// added and no visit could go back to an old date, with all the others staying where they are.
pub fn plan(
  studio: Studio,
  course: Course,
  today: Date,
  effort: Int = search.default_effort,
) -> Proposal fails CourseError | StudioError | Refusal {
  claim if succeeds { rules.is_sound(studio, result.course, today) }
  claim if succeeds { shortfall.adds_up(result.course, result.unplaced) }
  claim if succeeds {
    identical(result.course, Course { ..course, planned: result.course.planned })
  }

  // Her fixed visits are all planned. The rest are on her weekdays, and if they're new or moved,
  // they have her notice.
  claim if succeeds { is_diary_kept(course, result.course.planned, today) }

  // Asking for a date never gets her a second treatment that day, or one that she hasn't paid for.
  claim if succeeds {
    every fixed in course.fixed {
      is_covered(result.course, fixed.kind)
        and every visit in result.course.planned { visit.date != fixed.date or visit == fixed }
    }
  }

  // No restart lifts the maximum gap after a visit that's still to come.
  claim if succeeds {
    every visit in result.course.planned { is_since_restart(course, visit) }
  }

  // She's warned of just the used visits whose recovery reaches a protected day.
  claim if succeeds {
    every visit: Visit {
      result.clashes.has(visit)
        == (course.used.has(visit) and rules.spoils_a_protected_day(studio, course, visit, today))
    }
  }

  // She's told of every planned wait beyond a maximum, and every two used visits that were too
  // close, and of no others.
  claim if succeeds {
    every breach: Breach {
      result.past_maximum.has(breach) == is_past_maximum(studio.gaps, result.course, breach)
    }
  }

  claim if succeeds {
    every breach: Breach {
      result.too_close.has(breach) == is_too_close(studio, result.course.used, breach)
    }
  }

  // It's only refused for a fault in what it was given, or for one of her fixed visits, and never
  // because too little fits.
  claim if fails Refusal(refused) { course.fixed.has(refused.visit) }
  claim (succeeds or fails Refusal(_))
    == (has_clear_gaps(studio)
      and has_true_records(studio, course, today)
      and is_settled(course.planned, course.missed, today))

  studio.validate()
  course.validate(studio, today)
  refusal.validate(studio, course, today)

  board = Board.new(studio, course, today)
  found = search.best_order(board, effort)
    else fail refusal.first_unreached(studio, course, today, effort)
  planned = found.slots.map(slot => board.visit_in(slot))
  proposed = with_checked_plan(studio, course, planned, today)

  // A restart is dated today at the latest, or the day after a used visit.
  prove every visit in planned {
    visit.date >= today and every used in course.used { used.date < visit.date }
  }

  // Every minimum gap is at least a day, so no other visit shares a fixed one's date.
  prove every at, later in planned {
    every other in 0..at { planned[other].date < later.date }
  }

  describe(studio, proposed, course.planned, board, found, today, effort)
}

// Plans again after the visits on these dates were missed or called off.
pub fn repair(
  studio: Studio,
  take course: Course,
  missed: [Date],
  today: Date,
  effort: Int = search.default_effort,
) -> Proposal fails CourseError | StudioError | Refusal {
  claim if succeeds { rules.is_sound(studio, result.course, today) }
  claim if succeeds { shortfall.adds_up(result.course, result.unplaced) }
  claim if succeeds {
    identical(result.course, Course {
      ..old course,
      planned: result.course.planned,
      fixed: result.course.fixed,
      missed: result.course.missed,
    })
  }

  // The missed days are the earlier ones and these, and none of them is offered again.
  claim if succeeds {
    every day: Date {
      result.course.missed.has(day) == ((old course).missed.has(day) or missed.has(day))
    }
  }

  claim if succeeds {
    every visit in result.course.planned {
      not (old course).missed.has(visit.date) and not missed.has(visit.date)
    }
  }

  // Only a fixed visit that she missed stops being fixed, and her diary is kept as in a plan.
  claim if succeeds {
    every visit: Visit {
      result.course.fixed.has(visit)
        == ((old course).fixed.has(visit) and not missed.has(visit.date))
    }
  }

  claim if succeeds {
    is_diary_kept(Course { ..old course, fixed: result.course.fixed }, result.course.planned, today)
  }

  // As in a plan, no restart lifts the maximum gap after a visit that's still to come.
  claim if succeeds {
    every visit in result.course.planned { is_since_restart(result.course, visit) }
  }

  // It gives the same warnings as a plan.
  claim if succeeds {
    every visit: Visit {
      result.clashes.has(visit)
        == ((old course).used.has(visit)
          and rules.spoils_a_protected_day(studio, result.course, visit, today))
    }
  }

  claim if succeeds {
    every breach: Breach {
      result.past_maximum.has(breach) == is_past_maximum(studio.gaps, result.course, breach)
    }
  }

  claim if succeeds {
    every breach: Breach {
      result.too_close.has(breach) == is_too_close(studio, result.course.used, breach)
    }
  }

  // It's refused for the same faults as a plan, or for a date that has no visit.
  claim if fails Refusal(refused) {
    (old course).fixed.has(refused.visit) and not missed.has(refused.visit.date)
  }

  claim (succeeds or fails Refusal(_))
    == (has_clear_gaps(studio)
      and has_true_records(studio, old course, today)
      and is_settled((old course).planned, (old course).missed + missed, today)
      and missed.all(date => (old course).planned.any(visit => visit.date == date)))

  for date in missed { course.miss(date) }
  plan(studio, course, today, effort)
}

// The search isn't proved, so nothing that it finds is used until the rules have passed it.
fn with_checked_plan(studio: Studio, course: Course, planned: [Visit], today: Date) -> Course {
  proposed = Course { ..course, planned }
  if not rules.is_sound(studio, proposed, today)
      or not rules.keeps_her_diary(course, planned, today) {
    panic("the search proposed a plan that breaks a rule")
  }

  proposed
}

// Adds all that she's told about the course's new plan, which was found on this board.
fn describe(
  studio: Studio,
  course: Course,
  old_plan: [Visit],
  board: Board,
  found: Found,
  today: Date,
  effort: Int,
) -> Proposal {
  proved require has_clear_gaps(studio)

  is_fullest = course.planned.size == found.most_sessions(board)
  unplaced = shortfall.find_all(board, course, is_fullest, effort)
  has_unplaced = not unplaced.is_empty()
  adviser = Adviser { studio, course, board, today, effort, is_fullest, has_unplaced }
  by_restart = adviser.gain_from(:restart)
  Proposal {
    course,
    changes: changes.between(old_plan, course.planned),
    unplaced,
    gained_by_restart: by_restart.sessions,
    restart_gains_nothing: by_restart.is_ruled_out,
    gained_by_any_day: adviser.gain_from(:any_day).sessions,
    gained_by_releasing: adviser.gain_from(:release).sessions,
    past_maximum: breaches.past_maximum(studio, course),
    too_close: breaches.too_close(studio, course.used),
    clashes: course.used.filter(
      visit => rules.spoils_a_protected_day(studio, course, visit, today)
    ),
    is_best: found.score == found.ceiling,
  }
}
