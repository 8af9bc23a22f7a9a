import ./course { Course }
import ./samples { course_of, date, seoul_studio, span, visit }
import ./studio { Gap, Studio }

const laser = 0
const peel = 1
const facial = 2

fn package() -> Course { course_of([("laser", 4), ("peel", 4), ("facial", 6)]) }

// The dates for this order from 4 January on, as month and day.
fn dates_for(order: [SeriesId], course: Course, studio: Studio = seoul_studio()) -> Text? {
  board = Board.new(studio, course, date("2027-01-04"))
  var draft = Draft.new(board)
  for series_id in order { draft = try draft.followed_by(board, series_id) }
  draft.steps.map(step => "{board.date_of(step.day)}".replace("2027-", "")).join(" ")
}

test "each visit keeps its gap from every earlier one" {
  expect dates_for([laser, facial, peel, laser], package()) == "01-04 01-07 01-18 02-01"
}

test "a long trip pulls the visits before it later, to keep the maximum gap" {
  course = Course { ..package(), trips: [span("2027-01-20..2027-02-28")] }
  expect dates_for([laser, facial], course) == "01-04 01-07"
  expect dates_for([laser, facial, laser], course) == "01-16 01-19 03-02"
}

test "an order whose minimum gaps add up to more than a maximum has no dates" {
  expect dates_for([laser, peel, peel], package()) is not none
  expect dates_for([laser, peel, peel, laser], package()) is none
}

test "a used visit can't be pulled later" {
  course = Course {
    ..package(),
    used: [visit("laser", "2027-01-04")],
    trips: [span("2027-01-20..2027-02-28")],
  }

  expect dates_for([laser], course) is none
}

test "a maximum between two kinds counts from the nearer visit" {
  var studio = seoul_studio()
  studio.gaps.push(Gap { from: "peel", to: "facial", min_days: 2, max_days: 5 })
  expect dates_for([peel, peel, facial, facial], package(), studio) == "01-04 01-25 01-27 02-10"
  expect dates_for([facial, peel, facial], package(), studio) == "01-04 01-13 01-18"
}

test "two visits that are pulled later at once both land on free days" {
  studio = Studio {
    ..seoul_studio(),
    gaps: [
      Gap { from: "facial", to: "facial", min_days: 40 },
      Gap { from: "laser", to: "facial", min_days: 1, max_days: 26 },
      Gap { from: "peel", to: "facial", min_days: 1, max_days: 5 },
    ],
  }

  // The facial pulls the laser onto a Sunday, and the peel into the holiday.
  course = Course { ..package(), used: [visit("facial", "2027-01-03")] }
  expect dates_for([laser, peel, facial], course, studio) == "01-18 02-10 02-12"
}
