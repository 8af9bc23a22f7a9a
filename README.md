# Spacing a Treatment Course

Clients of a skin care studio buy packages of mixed sessions, often to finish before a wedding. This program proposes a date for each session, with the right gaps between kinds of treatment, before the package expires or the big day arrives. After a missed visit it repairs the plan with few moves, and says which sessions no longer fit and why.

It's a library, with a small command for the front desk. NOTES.md has the rules that must always hold, and the finer ones that this page leaves out.

## Planning a course
The command reads one file about the studio, and one about a client's course. It saves the plan in her file, so this example starts from a copy. The first run plans a bride's 14 sessions. The second records that she came to her first visit and missed the next, and repairs the plan.

    stet build src/spacing/main.stet -o tmp/spacing
    cp examples/bride.json tmp/bride.json
    tmp/spacing examples/studio.json tmp/bride.json --today 2027-01-04
    tmp/spacing examples/studio.json tmp/bride.json --today 2027-01-08 --attended 2027-01-04 --missed 2027-01-07

The last line prints:

    2027-01-04 mon  laser    1 of 4  used
    2027-01-08 fri  facial   1 of 5  moved from 2027-01-07
    2027-01-11 mon  booster  1 of 3  planned
    2027-01-18 mon  peel     1 of 2  planned
    2027-01-23 sat  facial   2 of 5  planned
    2027-02-01 mon  laser    2 of 4  planned
    2027-02-10 wed  facial   3 of 5  planned
    2027-02-11 thu  booster  2 of 3  planned
    2027-02-15 mon  peel     2 of 2  planned
    2027-02-25 thu  facial   4 of 5  planned
    2027-03-02 tue  laser    3 of 4  planned
    2027-03-09 tue  booster  3 of 3  planned
    2027-03-15 mon  facial   5 of 5  planned
    2027-03-23 tue  laser    4 of 4  planned

             bought  used  planned  unplaced
    laser         4     1        3         0
    peel          2     0        2         0
    booster       3     0        3         0
    facial        5     0        5         0

## The options
Every run plans the rest of the course, from the date given by `--today` or else the machine's local date. With `--dry-run`, it prints the plan and saves nothing.

The options below that take a value can be repeated. Wherever they stand on the line, a run carries them out in this order: attendance at planned visits, misses, treatments that weren't planned, restarts, releases, fixes and exchanges. Within each of those, it keeps the order given.

### Attending and missing visits
`--attended 2027-01-04` says that she came to the visit on that date. `--missed 2027-01-07` says that she didn't, or calls off a visit that's still to come.

### Restarting after a long wait
If a maximum gap holds sessions back, the report says so, and says what a restart would gain if that's certain. `--restart-kind laser` lifts the maximum gaps that run from the lasers she's had, and `--restart` does that for every kind. Every report names each planned wait that's past a maximum:

    Past the maximum: the booster on 2027-03-29 is 42 days after the booster on 2027-02-15, where the maximum is 35.

### Fixing a date
`--fix 2027-04-28=facial` gives one of her sessions that date, whatever weekdays and notice her file asks for, and plans the rest around it. Its row says `fixed` until she attends it, misses it or releases it with `--release 2027-04-28`. If a fixed visit can't be kept, the run is refused with its date and the reason.

Her weekdays, her notice and her fixed visits can leave sessions without a date. The report says how many, once it's certain that no more fit as things are:

    Coming on any weekday, without notice, would make room for 2 more sessions.
    Releasing her fixed visits would make room for 1 more session.

### Exchanging a session
`--exchange laser=facial` trades one unused laser for a facial, or for any other kind that the studio offers. She gives up a laser that has no date, or else the latest one that this run records as missed, or else her last planned one that isn't fixed. The new session counts as bought, even if it doesn't fit. That run's report has a line for each exchange:

    Exchanged: 1 laser for 1 facial.
    Exchanged: the laser on 2027-03-23 for 1 facial.

If the studio withdraws a kind, its gaps are unknown, so a run is refused while she has any sessions of it, used or not. Once they're all exchanged, the run goes through, and a row of 0 stays in the totals.

### Recording a treatment that wasn't planned
`--attended 2027-01-04=laser` records a treatment that she had, even if it wasn't planned, the studio was closed or that day is marked as missed. One that wasn't planned uses one of her sessions, which is chosen as it is for an exchange. It's refused if it's after today or before the purchase, if she already has a used visit that day, or if there's no session to use. If that session had a date, the report says:

    Recorded: the laser on 2027-01-04, in place of the one on 2027-04-13.

Every report also warns of each pair of used visits that were too close:

    Warning: the laser on 2027-01-11 is 7 days after the laser on 2027-01-04, where the minimum is 21.

### Exit codes
| Code | What happened | Is her file saved? |
|-|-|-|
| 0 | Every session has a date, with or without warnings. | Yes |
| 1 | Some sessions have no date. | Yes |
| 2 | The input was wrong, an option was refused, a fixed visit can't be kept, or a file couldn't be read or saved. | No |
| 3 | The plan couldn't be printed. | Yes |

## The files
Both are JSON, and examples/ has one of each. Where a list has days, each is a date or a run such as `"2027-02-06..2027-02-09"`, which includes both ends.

| Studio | |
|-|-|
| `recovery_days` | Each kind of treatment, with its days of recovery after the day of the visit |
| `gaps` | `from` one kind `to` another, `min_days` and perhaps `max_days`. Monday to Monday is 7. Where a direction isn't listed, she has to have recovered, and the opposite direction's minimum applies too |
| `closed_weekdays`, `closed` | Names such as `"sunday"`, and days |
| `validity_days` | How long a package lasts, counting the day that it's bought |

| Course | |
|-|-|
| `bought_on`, `sessions` | The date, and how many of each kind. An exchange changes the numbers |
| `trips` | Days when she can't visit |
| `protected` | Days when she mustn't be treated or recovering |
| `big_day` | A protected date before which the course has to finish. It has to be after `bought_on` |
| `weekdays` | The only ones when she can visit, such as `["tuesday", "saturday"]`. Left out, it's every day. It can't be empty |
| `notice_days` | A new or moved visit is at least this many days after today. Left out, it's 0 |
| `used`, `planned`, `fixed`, `missed`, `restarted_on`, `restarted_kinds` | Kept by the command |

After editing either file, run the command again to repair the plan. A big day on or before the day of purchase is refused. But a date that's wrong and still possible can't be detected, and may move or drop her visits, so try an edit with `--dry-run` first.

## The library
Start at spacing.stet. The library reads no files and no clock. Add it to your program with `stet add DIR studio/spacing`, where DIR is this folder, and then write:

```stet
import time { Date }
import studio/spacing/course { Course }
import studio/spacing
import studio/spacing/report
import studio/spacing/studio { Gap, Studio }

fn main() {
  today = Date { year: 2027, month: 1, day: 4 }
  studio = Studio {
    recovery_days: Map.of_pairs([("laser", 5), ("facial", 0)]),
    gaps: [Gap { from: "laser", to: "laser", min_days: 21, max_days: 45 }],
    validity_days: 90,
  }

  bought = Course { bought_on: today, sessions: Map.of_pairs([("laser", 4)]) }
  var course = spacing.plan(studio, bought, today).course
  course.attend(today, today)  // Then course.restart_kind("laser", today), if need be.
  course.fix(course.planned[1])  // Or any Visit. course.release(date) undoes it.
  repaired = spacing.repair(studio, course, [course.planned[0].date], today)
  Console.print(report.text(repaired))  // Or read its course, changes and unplaced.

  course = repaired.course
  exchange = course.exchange(studio, "laser", "facial", today)
  Console.print(report.text(spacing.plan(studio, course, today), [exchange]))
}
```

A proposal has all that the report says as data, including `past_maximum`, `too_close`, `gained_by_restart`, `restart_gains_nothing`, `gained_by_any_day`, `gained_by_releasing` and its course's `fixed`. If a fixed visit can't be kept, `plan` and `repair` fail with a `refusal.Refusal`, which has that `visit` and the `obstacle`.

`exchange` returns an `Exchange`, whose `given_up` is the visit, or none if the session had no date. To exchange a missed visit, call `course.miss`, then `exchange`, and then `plan` in place of `repair`.

`course.record(visit, today)` records a treatment, planned or not. It returns a `Recording`, whose `in_place_of` is the other visit whose session it used, if any. `report.text` takes a list of those after the exchanges.

## How good the plan is
The search places as many sessions as it can, and then moves as few visits as it can. A usual package takes a few milliseconds, and one that's too tight to fit takes up to a few seconds.

The work is limited by the library's `effort`, so a tight package, or one with a late fixed visit, may get fewer sessions or more moves than the best plan has. `is_best` says when that has been ruled out, and the report says when it hasn't. But at any effort, no session is left out that could be added, and no visit is moved that could go back to its old date, with every other visit staying where it is.

Working out what a restart, any weekday or releasing would gain takes one more search each, with the same effort. With fixed visits, smaller searches find a first plan, the visit at fault, and the reasons for unplaced sessions. Memory grows with the sessions times the days up to the last date that's named or the end of her notice, within the package's validity.

## What's proved, and what's only tested
The proofs are about the library's calls that return. They don't show that the search never stops the program, or that it places anything. Each function's claims have the exact conditions, in the terms that promises.stet defines.

### Checked on every call
The search itself isn't proved. Instead, rules.stet checks each plan that it finds, and one that failed would stop the program. It's proved that no plan is returned unchecked, and that a plan passes just when all of these hold:
- No more sessions are planned than she has left.
- Each planned visit keeps the minimum gap after every used visit and every earlier planned one.
- No planned visit ends a wait that's longer than a maximum gap, unless a restart has lifted that gap.
- No planned visit or its recovery touches a protected day or reaches the big day.
- No planned visit is in the past, on a closing day, on a trip, on a missed day or outside the package's validity.
- Every fixed visit is planned. Every other planned visit is on one of her weekdays, and either has her notice or was already planned.

### Proved
**Her sessions add up.** In every plan that's returned, the sessions used, planned and unplaced add up to the number bought, for each kind. This relies on the first check above.

**Planning changes only her planned visits.** A repair also adds the days that it's given to the missed ones, and ends the fixings on just those days.

**Attending moves just that visit from planned to used.** Attending, missing or releasing a fixed visit ends its fixing, and none on another day. Fixing a visit ends no other, and a release is refused just when no visit is fixed on that date.

**A restart lifts the maximum gaps after the visits that she's had,** and after none that's planned. It never brings back a gap that was lifted after a used visit. A restart of one kind leaves the other kinds alone, and is refused just when her package doesn't list it.

**An exchange or a recorded treatment takes exactly one session,** which is chosen as this page describes. An exchange gives her one of the other kind, and a recording adds just that treatment to her used visits. Neither changes any other visit, and one that's refused changes nothing. The planning that follows is a separate step, which may move visits or be refused.

**Those two aren't refused without a cause.** An exchange needs an unused session, and another kind that the studio offers. A treatment can't be after today, and one that wasn't planned needs an unused session and a day since the purchase with no used visit. Beyond that, only a fault in her records, a count that's too large to grow or a fixed visit of that kind can stop one. It's only tested that fixed visits stop one just when they hold all of its unused sessions.

**The warnings are true and complete.** A proposal lists just the planned waits that pass a maximum, the pairs of used visits that were too close, and the used visits whose recovery still reaches a protected day or the big day. Their order, and how many times each is listed, are only tested.

**Planning is never refused because too little fits.** It can be refused for one of her fixed visits, and it's only tested that this is deserved. Otherwise it's refused just when the input has one of these faults:
- She has a session of a kind that the studio doesn't offer, or a gap names such a kind or is given twice.
- Her big day is on or before the day of purchase.
- More sessions are used or planned than were bought.
- A used visit or a restart is dated after today. A restart may be dated tomorrow if she's had a visit today.
- A past visit is neither attended nor missed, or a repair is given a date that has no visit.

**The command writes no file in a dry run, and keeps part of its order.** Attendance and treatments come before restarts and exchanges. Misses come before releases, and both come before fixes and exchanges.

### Only tested
**The search finds good plans, and what it says of them is true.** Tests compare it with a slow model that tries every day (model.tests). They check that its plans keep the rules and have the most sessions with the fewest moves, and that none lacks a session or an old date that could simply be given. They also check `is_best`, the reasons for unplaced sessions, what each change would gain, and the refusals of fixed visits.

The model is tried on thousands of small random courses, on packages of up to four kinds with up to eight sessions left of each and short gaps, and on two kinds at a time with the sample studio's gaps. A hundred set packages of that larger size have to get the best plan, and random ones have to say nothing false when the search is cut short. Only on small courses is it tested that no gain goes unsaid.

**The rest of the command does what this page says.** That covers each option, the rest of their order, withdrawn kinds, the list of changes, the report, the files, two runs at once and a crash during a save.

**The built program copes with large packages.** The scripts in test/ run it through a year of 60 sessions, a year of fixing visits, some 5,000 exchanges in one run, and packages of 14 kinds that don't fit. Another runs the library's example above in a new program.

To check all of this, run `stet prove --thorough` and then `stet test --thorough --scripts`.
