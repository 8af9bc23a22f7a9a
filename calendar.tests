import ./samples { date, span }

expect weekday_of(date("2027-01-04")) == :monday
expect weekday_of(date("2027-01-10")) == :sunday

test "a span reads back from its text" (original: Span) {
  expect Span.read("{original}") == original
}

test "a span that's backwards or incomplete is refused" {
  text = each("2027-02-09..2027-02-06", "2027-02-06..", "..2027-02-06", "2027-02-30", "")
  expect Span.read(text) is none
}

test "a span includes both of its ends" {
  holiday = span("2027-02-06..2027-02-09")
  expect holiday.has(date(each("2027-02-06", "2027-02-09")))
  expect not holiday.has(date(each("2027-02-05", "2027-02-10")))
}

test "days that reach a span, or pass right over it, touch it" {
  holiday = span("2027-02-06..2027-02-09")
  expect not holiday.is_touched(date("2027-02-02"), 3)
  expect holiday.is_touched(date("2027-02-02"), each(4, 30))
  expect holiday.is_touched(date("2027-02-09"), 0)
  expect not holiday.is_touched(date("2027-02-10"), 30)
}
