# Notes

## Rules that must always hold
1. No two of my treatments are closer than the studio's minimum gap, even with other visits between them.
2. I'm never planned to wait longer than the studio's maximum gap, unless the studio has restarted the kind that it runs from.
3. I'm never being treated or still recovering on a date that I've protected, or on my big day.
4. I'm only booked on a day when I can come: the studio is open, I'm not away, my package is valid, and my big day is still ahead.
5. My sessions used, planned and unplaced always add up to the number that I bought.
6. A repair moves few of my visits, and never changes the ones that I've had.
7. I'm told which sessions don't fit, and never told that they can't when they could.
8. I'm told of every planned wait beyond a maximum, and of every two used visits that were too close, and of no others.
9. A visit that I've fixed keeps its date and kind until I attend it, miss it or release it.
10. Unless I fixed the visit, I'm never booked on a weekday when I can't come, or given a new date with less notice than I asked for.
11. An exchange never changes how many sessions I have in all, and never takes one that I've used.
12. I never lose a session that could simply be added to my plan, or a date that could simply be given back.
13. Recording a visit uses exactly one of my sessions of that kind, and every planned visit then keeps its gap from it.

## Other rules
These are the ones that neither SPEC.md nor README.md gives.

### Gaps and days
- There's one session a day. Treatments that are given together should be sold as a kind of their own.
- A listed minimum may be shorter than the recovery, as for a soothing facial after a laser.
- A maximum from A to B binds the nearest pair: an A and a later B with no other A or B between them. It doesn't demand that a B follows, so sessions that can't keep it are left unplaced.
- Recovery may fall on any weekday, past the package's expiry, and in a trip that isn't also protected.
- Unless I ask for notice, visits may be planned for today. One that's already planned, with the same kind and date, needs no notice, but it has to be on one of my weekdays, even if I've only just released it.
- The day of a missed visit is never offered again, for any kind, and stays missed even if a treatment is recorded on it. The day of any other visit that I give up may be offered for a new visit, which needs notice.
- Once the big day has passed, nothing more is planned until it's removed from the course.

### Which plan I get
- One more session outweighs any number of moves, and all kinds count the same. So planning again with nothing new moves nothing, unless that finds room for another session.
- Among equally good plans, the search favors an early finish, which leaves room to make up a missed visit. It doesn't promise the earliest.

### Visits that I've had
- Used visits are facts. They may break the rules among themselves, and still bind every planned visit. Treatments from another package aren't known.
- A past visit that's neither attended nor missed stops the planning, since I may have had it. No exchange or other treatment can take its session, and recording another kind that day doesn't settle it.
- Two used visits are too close if the later couldn't have been planned so soon after the earlier, whatever lies between them. Two on one day are one pair, in the file's order.

### Restarts
- A restart lifts the maximum gaps that run to any kind from the visits I've had, even earlier that day, and no minimum. To restart just one kind, my package has to list it, and if I've had none of it, nothing is lifted or saved.
- Restarts add up, and none undoes another. They go by date, so one also covers an earlier visit that's entered afterward.

### Fixed visits
- Every rule but my weekdays and notice binds a fixed visit, so a missed day can't be fixed, and nor can a second kind on a fixed day. Other visits are planned ahead of it if a maximum gap needs them.
- A run is refused for a fixed visit only if no plan that keeps them all is found, and never while the saved plan, less any visits that I exchange, keeps every rule. The refusal names one that's at fault and says why, or that the search was cut short. If only the maximum gaps are in the way, that's the earliest that can't be kept along with those before it.
- A run that records a treatment or exchanges a session is refused if a fixed visit then can't be kept. Releasing that visit, even in the same run, lets it through.

### Exchanges, and treatments that weren't planned
- Which session I give up goes by the plan that I had before this run, and a miss counts until the course is next planned. A later exchange can take the session that an earlier one gave me.
- Either is refused if all my unused sessions of that kind are fixed. An exchange can take a visit that its run releases, and not one that it fixes. For a treatment to use a fixed visit's session, I call that visit off, or release it in an earlier run.

### What I'm told
- The reasons for unplaced sessions, the restart lines and "the best plan" take my weekdays, notice and fixed visits as given.
- I'm only told that a session could take another's place if some plan with more of its kind keeps all my fixed visits. If more would fit alone but for the maximum gap from a used visit, I'm told of that gap, and that a restart lifts it. It may run from another kind, or lead up to a fixed visit.
- What a restart, any weekday or releasing my fixed visits would gain is only given once it's certain that no more fit as things are. Each counts that change alone, from the plan that this run saves, so a visit that the run drops would need notice again.
- If a reason names a restart, and it's certain that restarting every kind would place no more sessions, I'm told so.
- The waits past a maximum, and the visits that were too close, are each listed by the later visit's date and then the earlier's.
