# Notes

## Open questions
- **Which pairs does a maximum gap bind?** It can't be every pair, or six lasers could never be both 21 days apart and within 42 of each other. So a minimum holds between every pair, and a maximum from A to B holds from an A to a later B with no other A or B between them. It doesn't demand that a B follows.
- **What if a missed visit lets a maximum gap run out?** The planner never waives a studio's rule by itself. It leaves those sessions unplaced and says why, and the studio can then restart the course.
- **Should a restart lift just the gaps that have run out?** It lifts every one that's running. After a restart for her lasers, a missed booster can be repaired to 42 days after the last one, where the maximum is 35, and the report doesn't say so. The alternative is to restart one kind at a time.
- **Should the desk be warned of used visits that were too close?** Two lasers that are entered by hand two days apart are taken as facts, with no word. The alternative is a warning, like the one for a protected day.
- **Is one more session worth any number of moves?** We assume so, since it's paid for. All kinds of session count the same.

## Rules that must always hold
1. No two of my treatments are closer than the studio's minimum gap, even with other visits between them.
2. I'm never planned to wait longer than the studio's maximum gap, unless the studio has lifted it by a restart.
3. I'm never being treated or still recovering on a date that I've protected, or on my big day.
4. I'm only booked on a day when I can come: the studio is open, I'm not away, my package is valid, and my big day is still ahead.
5. My sessions used, planned and unplaced always add up to the number that I bought.
6. A repair moves few of my visits, and never changes the ones that I've had.
7. I'm told which sessions don't fit, and never told that they can't when they could.

## Other rules
- There's one session a day. Treatments that are given together should be sold as a kind of their own.
- A listed minimum may be shorter than the recovery, as for a soothing facial after a laser.
- Recovery may run past the package's expiry, and into a trip that isn't also protected.
- Visits may be planned for today, but not before the day of purchase.
- Among equally good plans, the search favors an early finish, which leaves room to make up a missed visit. It doesn't promise the earliest.
- The day of a missed visit is never offered again, for any kind.
- A past visit that's neither attended nor missed stops the planning. Guessing that it was missed could put the next one too soon after it.
- Used visits are facts. They may break the rules among themselves, and still bind every planned visit. Treatments from another package aren't known.
- Once the big day has passed, nothing more is planned until it's removed from the course.
- Planning again with nothing new moves nothing, unless that finds room for another session.
- I'm only told that a session could take another's place if it could. If more of its kind would fit alone but for the maximum gap from a used visit, of that kind or another, I'm told of that gap, and that a restart lifts it.
- If a restart would place more of my sessions, I'm told how many, but only once it's certain that no more fit without one.
- A restart lifts every maximum gap that runs from a visit I've had, even earlier that day, and no minimum. The gaps after later visits count as usual.
