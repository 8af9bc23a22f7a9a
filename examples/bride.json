{
  "bought_on": "2027-01-04",
  "sessions": { "laser": 4, "peel": 2, "booster": 3, "facial": 5 },
  "trips": ["2027-02-18..2027-02-24"],
  "protected": ["2027-03-13"],
  "big_day": "2027-05-01"
}
