import ./samples { date, visit }

test "a visit that's in both plans isn't moved, even if its place in the series changes" {
  before = [visit("laser", "2027-01-04"), visit("laser", "2027-01-25")]
  after = [visit("laser", "2027-01-25"), visit("laser", "2027-02-15")]
  expect between(before, after) == [:moved(date("2027-01-04"), after[1])]
}

test "a visit is only moved within its kind, and the last one is what's dropped" {
  before = [visit("laser", "2027-01-25"), visit("laser", "2027-01-04")]
  after = [visit("laser", "2027-01-05"), visit("peel", "2027-01-25")]
  expect between(before, after)
    == [:moved(date("2027-01-04"), after[0]), :added(after[1]), :dropped(before[0])]
}

test "making the changes turns the old plan into the new one" (
  before: List<(Bool, Bool)>,
  after: List<(Bool, Bool)>,
) {
  var diary = before.map(pair => one_of_four(pair))
  wanted = after.map(pair => one_of_four(pair))
  for change in between(diary, wanted) {
    match change {
      :added(added) => diary.push(added)
      :moved(from, to) =>
        diary[diary.find(Visit { ..to, date: from }) else panic("it's there")] = to
      :dropped(dropped) => _ = diary.remove(diary.find(dropped) else panic("it's there"))
    }
  }

  expect diary.sorted_by(each => (each.date, each.kind))
    == wanted.sorted_by(each => (each.date, each.kind))
}

test "no fewer changes would do, so a visit that stays is never said to move" (
  before: List<(Bool, Bool)>,
  after: List<(Bool, Bool)>,
) {
  was = before.map(pair => one_of_four(pair))
  now = after.map(pair => one_of_four(pair))

  // Within a kind, one move does the work of a drop and an addition.
  var fewest = 0
  for kind in ["laser", "peel"] {
    var gone = 0, fresh = 0
    for day in ["2027-01-04", "2027-01-05"] {
      more =
        now.count(each => each == visit(kind, day)) - was.count(each => each == visit(kind, day))
      if more > 0 { fresh += more } else { gone -= more }
    }

    fewest += max(gone, fresh)
  }

  expect between(was, now).size == fewest
}

fn one_of_four(pair: (Bool, Bool)) -> Visit {
  visit(if pair.0 { "laser" } else { "peel" }, if pair.1 { "2027-01-04" } else { "2027-01-05" })
}
