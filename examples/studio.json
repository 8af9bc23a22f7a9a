{
  "recovery_days": { "laser": 5, "peel": 4, "booster": 3, "facial": 0 },
  "gaps": [
    { "from": "laser", "to": "laser", "min_days": 21, "max_days": 45 },
    { "from": "peel", "to": "peel", "min_days": 21 },
    { "from": "booster", "to": "booster", "min_days": 21, "max_days": 35 },
    { "from": "facial", "to": "facial", "min_days": 14 },
    { "from": "laser", "to": "peel", "min_days": 14 },
    { "from": "laser", "to": "booster", "min_days": 7 },
    { "from": "laser", "to": "facial", "min_days": 3 }
  ],
  "closed_weekdays": ["sunday"],
  "closed": ["2027-02-06..2027-02-09", "2027-03-01", "2027-05-05"],
  "validity_days": 180
}
