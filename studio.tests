import json
import ./samples { date, seoul_studio }

test "a listed gap is used as it is, even if it's shorter than the recovery" {
  expect seoul_studio().min_gap("laser", "peel") == 14
  expect seoul_studio().min_gap("laser", "facial") == 3
}

test "a gap that isn't listed is the longer of the recovery and the opposite gap" {
  var studio = seoul_studio()
  expect studio.min_gap("peel", "laser") == 14
  expect studio.min_gap("peel", "facial") == 5
  expect studio.min_gap("facial", "peel") == 1

  studio.gaps.push(Gap { from: "facial", to: "peel", min_days: 2 })
  expect studio.min_gap("peel", "facial") == 5
}

test "a maximum applies only in the direction that's listed" {
  var studio = seoul_studio()
  studio.gaps.push(Gap { from: "peel", to: "facial", min_days: 2, max_days: 9 })
  expect studio.max_gap("peel", "facial") == 9
  expect studio.max_gap("facial", "peel") is none
  expect studio.max_gap("peel", "peel") is none
}

test "the studio is closed on its weekdays and its dates" {
  expect not seoul_studio().is_open(date(each("2027-01-10", "2027-02-08", "2027-03-01")))
  expect seoul_studio().is_open(date(each("2027-01-09", "2027-02-10")))
}

test "a misspelled, repeated or impossible gap is refused" {
  var studio = seoul_studio()
  studio.validate()

  studio.gaps.push(Gap { from: "laser", to: "peal", min_days: 2 })
  expect studio.validate() fails :unknown_kind("peal")

  studio.gaps[studio.gaps.size - 1].to = "peel"
  expect studio.validate() fails :repeated_gap("laser", "peel")

  impossible = samples.studio_json.replace(`"max_days": 45`, `"max_days": 20`)
  expect json.decode<Studio>(impossible) fails json.Error { path: "gaps[0]", .. }
}
