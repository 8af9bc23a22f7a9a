// Works out how many more sessions would fit if she gave something up, by planning again without
// it.

import time { Date }
import ./board { Board }
import ./course { Course }
import ./search
import ./studio { Studio }

pub type Remedy =
  // Every kind is restarted.
  | restart
  // She comes on any weekday, without notice.
  | any_day
  // She releases all of her fixed visits.
  | release

// `is_ruled_out` says that it's certain that no more sessions would fit.
pub data Gain { sessions: Size, is_ruled_out: Bool }

pub data Adviser {
  studio: read Studio,
  // The course with its new plan, which has to be sound, and the board on which that was found.
  course: read Course,
  board: read Board,
  today: Date,
  effort: Int,
  // Whether that plan is known to place as many sessions as any could.
  is_fullest: Bool,
  has_unplaced: Bool,
}

pub fn Adviser.gain_from(self, remedy: Remedy) -> Gain {
  // She's never asked to give something up just because the search was cut short.
  if not @is_fullest { return Gain { sessions: 0, is_ruled_out: false } }
  if not @has_unplaced or not @lifts_a_limit(remedy) {
    return Gain { sessions: 0, is_ruled_out: true }
  }

  board = Board.new(@studio, @course_after(remedy), @today)
  found = search.best_order(board, @effort) else panic("a sound plan is never refused")
  more = found.slots.size - @course.planned.size

  // Only releasing can lose sessions, since a visit may only have been possible on a day she fixed.
  // The other remedies leave her plan sound, and the search starts from that.
  sessions = if remedy is :release { max(more, 0) } else { more }
  Gain { sessions, is_ruled_out: found.most_sessions(board) <= @course.planned.size }
}

fn Adviser.lifts_a_limit(self, remedy: Remedy) -> Bool {
  match remedy {
    :restart => @board.has_a_wait_running()
    :any_day => @course.weekdays is not none or @course.notice_days > 0
    :release => not @course.fixed.is_empty()
  }
}

fn Adviser.course_after(self, remedy: Remedy) -> Course {
  var course = copy @course
  match remedy {
    :restart => course.restart(@today)
    :any_day => {
      course.weekdays = none
      course.notice_days = 0
    }
    :release => course.fixed = Set()
  }

  course
}
