# Notes

## Open questions
- Should a treatment be recorded if a fixed visit then can't be kept? Being too close to another visit is no reason to refuse it, but rule 9 keeps the fixed visit, and rules 1 and 13 keep its gap. For now the run is refused for the fixed visit. Releasing that, even in the same run, lets it through.

## Rules that must always hold
1. No two of my treatments are closer than the studio's minimum gap, even with other visits between them.
2. I'm never planned to wait longer than the studio's maximum gap, unless the studio has restarted the kind that it runs from.
3. I'm never being treated or still recovering on a date that I've protected, or on my big day.
4. I'm only booked on a day when I can come: the studio is open, I'm not away, my package is valid, and my big day is still ahead.
5. My sessions used, planned and unplaced always add up to the number that I bought.
6. A repair moves few of my visits, and never changes the ones that I've had.
7. I'm told which sessions don't fit, and never told that they can't when they could.
8. I'm told of every planned wait beyond a maximum, and of every two used visits that were too close, and of no others.
9. A visit that I've fixed keeps its date and kind until I attend it, miss it or release it.
10. Unless I fixed the visit, I'm never booked on a weekday when I can't come, or given a new date with less notice than I asked for.
11. An exchange never changes how many sessions I have in all, and never takes one that I've used.
12. I never lose a session that could simply be added to my plan, or a date that could simply be given back.
13. Recording a visit uses exactly one of my sessions of that kind, and every planned visit then keeps its gap from it.

## Other rules
- There's one session a day. Treatments that are given together should be sold as a kind of their own.
- A listed minimum may be shorter than the recovery, as for a soothing facial after a laser.
- Recovery may run past the package's expiry, and into a trip that isn't also protected.
- Unless I ask for notice, visits may be planned for today, but not before the day of purchase.
- A minimum gap holds between every pair of visits. A maximum from A to B binds the nearest pair: an A and a later B with no other A or B between them. It doesn't demand that a B follows.
- Only a restart waives a maximum gap. If one runs out, the planner leaves those sessions unplaced and says why.
- One more session outweighs any number of moves. All kinds of session count the same.
- Among equally good plans, the search favors an early finish, which leaves room to make up a missed visit. It doesn't promise the earliest.
- The day of a missed visit is never offered again, for any kind.
- A past visit that's neither attended nor missed stops the planning. Guessing that it was missed could put the next one too soon after it.
- Used visits are facts. They may break the rules among themselves, and still bind every planned visit. Treatments from another package aren't known.
- Two used visits are too close if the later couldn't have been planned so soon after the earlier, whatever lies between them. Two on one day are one pair, in the file's order.
- The waits past a maximum, and the visits that were too close, are each listed by the later visit's date and then the earlier's. They change no plan and no exit code.
- Once the big day has passed, nothing more is planned until it's removed from the course.
- Planning again with nothing new moves nothing, unless that finds room for another session.
- I'm only told that a session could take another's place if it could. If more of its kind would fit alone but for the maximum gap from a used visit, of that kind or another, I'm told of that gap, and that a restart lifts it.
- If a restart would place more of my sessions, I'm told how many, but only once it's certain that no more fit without one.
- If a reason names a restart, and it's certain that restarting every kind would place no more sessions, I'm told so.
- A restart lifts every maximum gap that runs from a visit I've had, even earlier that day, and no minimum. The gaps after later visits count as usual.
- A restart of one kind does that for just my visits of that kind, whichever kind the gap runs to. My package has to list the kind. If I've had none of it, nothing is lifted or saved.
- Restarts add up, and none undoes another. They go by date, so one also covers an earlier visit that's entered afterward.
- Notice counts from today. A visit that's already planned, with the same kind and date, needs none, but it still has to be on one of my weekdays. Recovery may fall on any day.
- My weekdays and notice don't bind a fixed visit. Every other rule does, so a missed day can't be fixed, and nor can a second kind on a fixed day.
- A fixed visit is never moved or dropped, even to place more sessions. Other visits are planned ahead of it if a maximum gap needs them.
- A released visit is an ordinary planned one, so it moves if it isn't on one of my weekdays.
- A run is refused for a fixed visit only if no plan that keeps them all is found, and never while the saved plan, less any visits that I exchange, keeps every rule. The refusal names one that's at fault and says why, or that the search was cut short.
- If only the maximum gaps are in the way, the fixed visit at fault is the earliest that can't be kept along with those before it.
- If coming on any weekday without notice would place more of my sessions, I'm told how many, and likewise for releasing my fixed visits. Each counts that change alone, and only once it's certain that no more fit without it.
- What a restart or a change to my diary would gain is counted from the plan that this run saves. So a visit that the run drops would need notice again.
- The reasons for unplaced sessions, the restart lines and "the best plan" take my weekdays, notice and fixed visits as given.
- With fixed visits, a session could take another's place only if some plan with more of its kind keeps them all. If none does until a restart, I'm told of a maximum gap that's in the way, which may be one that leads up to a fixed visit.
- An exchange trades one unused session for one of any other kind that the studio offers, which then counts as bought. It stands even if the new session doesn't fit.
- I give up a session that has no date, or else my latest missed visit of that kind, or else my last planned one that isn't fixed. That goes by the plan that I had before this run, and a miss counts until the course is next planned.
- An exchange never takes a fixed visit, and is refused if all my unused ones of that kind are fixed.
- Exchanges come last in a run, so they can take a visit that it releases, and not one that it fixes. A later exchange can take the session that an earlier one gave me.
- An exchange can't take a past visit that's neither attended nor missed, since I may have used it.
- The day of a visit that I give up may be offered again, unless I missed it. A visit on it is then new, and needs notice.
- If a fixed visit can't be reached without the session that I exchange, the run is refused for that visit.
- Treatments that weren't planned are recorded in the order given, and before the run's releases. So to use a fixed visit's session, I call that visit off, or release it in an earlier run.
- Recording a treatment settles no other visit. One of another kind that day still has to be marked as missed if the day has passed, and a missed day stays missed.
