# Spacing a Treatment Course

Lays out a prepaid course of skin treatments with the right gaps between kinds, before the package expires or a big day arrives. After a missed visit it repairs the plan with few moves, and says which sessions no longer fit and why. It's a library, with a small command. NOTES.md has its rules.

## The command
It saves the plan in the course's file, so start from a copy.

    stet build src/spacing/main.stet -o tmp/spacing
    cp examples/bride.json tmp/bride.json
    tmp/spacing examples/studio.json tmp/bride.json --today 2027-01-04
    tmp/spacing examples/studio.json tmp/bride.json --today 2027-01-08 --attended 2027-01-04 --missed 2027-01-07

The last line prints:

    2027-01-04 mon  laser    1 of 4  used
    2027-01-08 fri  facial   1 of 5  moved from 2027-01-07
    2027-01-11 mon  booster  1 of 3  planned
    2027-01-18 mon  peel     1 of 2  planned
    2027-01-23 sat  facial   2 of 5  planned
    2027-02-01 mon  laser    2 of 4  planned
    2027-02-10 wed  facial   3 of 5  planned
    2027-02-11 thu  booster  2 of 3  planned
    2027-02-15 mon  peel     2 of 2  planned
    2027-02-25 thu  facial   4 of 5  planned
    2027-03-02 tue  laser    3 of 4  planned
    2027-03-09 tue  booster  3 of 3  planned
    2027-03-15 mon  facial   5 of 5  planned
    2027-03-23 tue  laser    4 of 4  planned

             bought  used  planned  unplaced
    laser         4     1        3         0
    peel          2     0        2         0
    booster       3     0        3         0
    facial        5     0        5         0

`--attended` and `--missed` can be repeated, and `--missed` also calls off a visit that's still to come. `--dry-run` saves nothing. Without `--today`, it's the machine's local date. After editing either file, run it again to repair the plan. A big day on or before the day of purchase is refused. Other slips, such as a wrong but possible date, can't be detected, and may move or drop her visits. So run with `--dry-run` first, which shows what an edit would do.

`--attended 2027-01-04=laser` records a treatment that she had, even if it wasn't planned or that day is marked as missed. One that wasn't planned uses the session that an exchange would take (see below). It's refused if it's after today or before the purchase, if she already has a used visit that day, or if there's no session to take. If that session had a date, the report says:

    Recorded: the laser on 2027-01-04, in place of the one on 2027-04-13.

If a maximum gap holds sessions back, the report says so, and what a restart would gain if that's certain. `--restart-kind laser`, which can be repeated, lifts the maximum gaps that run from the lasers she's had. `--restart` does that for every kind. Every report names each planned wait that's past a maximum, and each pair of used visits that were too close:

    Past the maximum: the booster on 2027-03-29 is 42 days after the booster on 2027-02-15, where the maximum is 35.
    Warning: the laser on 2027-01-11 is 7 days after the laser on 2027-01-04, where the minimum is 21.

`--fix 2027-04-28=facial` gives one of her sessions that date, whatever her weekdays and notice, and plans the rest around it. Its row says `fixed` until she attends it, misses it or releases it with `--release 2027-04-28`. Both options can be repeated. A run records attendance and misses, then treatments that weren't planned, then restarts, then releases, then fixes, then exchanges. If a fixed visit can't be kept, the run is refused with its date and the reason. Where sessions are unplaced, the report says what her diary costs, once it's certain that no more fit as things are:

    Coming on any weekday, without notice, would make room for 2 more sessions.
    Releasing her fixed visits would make room for 1 more session.

`--exchange laser=facial` trades one unused laser for a facial, or for any other kind that the studio offers, and can be repeated. She gives up a laser that has no date, or else the latest one that this run records as missed, or else her last planned one that isn't fixed. The course is then planned as usual, and the exchange stands even if the new session doesn't fit. That run's report has a line for each:

    Exchanged: 1 laser for 1 facial.
    Exchanged: the laser on 2027-03-23 for 1 facial.

If the studio withdraws a kind, a run goes through once all of her sessions of that kind are exchanged, and its row of 0 stays in the totals. While she has any, used or not, it's refused, since their gaps are unknown.

It exits with 0 if every session has a date, with 1 if some don't (the plan is still saved), with 2 for wrong input, a visit that can't be recorded, an exchange that can't be made, a fixed visit that can't be kept or a file that can't be read or saved (nothing is saved then), and with 3 if the plan couldn't be printed.

## The files
Both are JSON, and examples/ has one of each. Where a list has days, each is a date or a run such as `"2027-02-06..2027-02-09"`, which includes both ends.

| Studio | |
|-|-|
| `recovery_days` | Each kind of treatment, with its days of recovery after the day of the visit |
| `gaps` | `from` one kind `to` another, `min_days` and perhaps `max_days`. Monday to Monday is 7. Where a direction isn't listed, she has to have recovered, and the opposite direction's minimum applies too |
| `closed_weekdays`, `closed` | Names such as `"sunday"`, and days |
| `validity_days` | How long a package lasts, counting the day that it's bought |

| Course | |
|-|-|
| `bought_on`, `sessions` | The date, and how many of each kind. An exchange changes the numbers |
| `trips` | Days when she can't visit |
| `protected` | Days when she mustn't be treated or recovering |
| `big_day` | A protected date before which the course has to finish. It has to be after `bought_on` |
| `weekdays` | The only ones when she can visit, such as `["tuesday", "saturday"]`. Left out, it's every day. It can't be empty |
| `notice_days` | A new or moved visit is at least this many days after today. Left out, it's 0 |
| `used`, `planned`, `fixed`, `missed`, `restarted_on`, `restarted_kinds` | Kept by the command |

## The library
Start at spacing.stet. The library reads no files and no clock. Add it to your program with `stet add DIR studio/spacing`, where DIR is this folder, and then write:

```stet
import time { Date }
import studio/spacing/course { Course }
import studio/spacing
import studio/spacing/report
import studio/spacing/studio { Gap, Studio }

fn main() {
  today = Date { year: 2027, month: 1, day: 4 }
  studio = Studio {
    recovery_days: Map.of_pairs([("laser", 5), ("facial", 0)]),
    gaps: [Gap { from: "laser", to: "laser", min_days: 21, max_days: 45 }],
    validity_days: 90,
  }

  bought = Course { bought_on: today, sessions: Map.of_pairs([("laser", 4)]) }
  var course = spacing.plan(studio, bought, today).course
  course.attend(today, today)  // Then course.restart_kind("laser", today), if need be.
  course.fix(course.planned[1])  // Or any Visit. course.release(date) undoes it.
  repaired = spacing.repair(studio, course, [course.planned[0].date], today)
  Console.print(report.text(repaired))  // Or read its course, changes and unplaced.

  course = repaired.course
  exchange = course.exchange(studio, "laser", "facial", today)
  Console.print(report.text(spacing.plan(studio, course, today), [exchange]))
}
```

A proposal has all that the report says as data, including `past_maximum`, `too_close`, `gained_by_restart`, `restart_gains_nothing`, `gained_by_any_day`, `gained_by_releasing` and its course's `fixed`. If a fixed visit can't be kept, `plan` and `repair` fail with a `refusal.Refusal`, which has that `visit` and the `obstacle`.

`exchange` returns an `Exchange`, whose `given_up` is the visit, or none if the session had no date. To exchange a missed visit, call `course.miss`, then `exchange`, and then `plan` in place of `repair`.

`course.record(visit, today)` records a treatment, planned or not. It returns a `Recording`, whose `in_place_of` is the other visit whose session it used, if any. `report.text` takes a list of those after the exchanges.

The search places as many sessions as it can, and then moves as few as it can. A usual package takes a few milliseconds, and one that's too tight to fit takes up to a few seconds. The work is limited (`effort`), so a tight package, or one with a late fixed visit, may get fewer sessions or more moves than the best plan has. `is_best` says when that has been ruled out, and the report says when it hasn't. But at any effort, no session is left out that could be added, and no visit is moved that could go back to its old date, with every other visit staying where it is. Working out what a restart, any weekday or releasing would gain takes one more search each, with the same effort. With fixed visits, smaller searches find a first plan, the visit at fault, and the reasons for unplaced sessions. Memory grows with the sessions times the days up to the last date that's named or the end of her notice, within the package's validity.

## What's proved, checked and tested
The proofs are about calls that return. They don't show that the search never stops the program, or that it places anything. Except where the command is named, they're about the library: that the command carries out each option, and saves and prints the answer, is only tested. promises.stet has the rules as the claims state them.

**Proved**
- In every plan that's returned, the sessions used, planned and unplaced add up to the number bought, for each kind. That the search doesn't plan too many is one of the checks below.
- Planning changes nothing in a course but its planned visits. A repair also adds the days that it's given to the missed ones, and forgets none that was missed earlier. It ends the fixings on those days, and no others.
- Attending moves the visit on that date from planned to used, and leaves every other visit as it was.
- Recording a treatment adds just that visit to the used ones. It uses its own session if it was planned, or else one of its kind that's chosen as for an exchange, and changes no other visit. It ends its own fixing and no other. One that's refused changes nothing.
- A planned treatment is recorded unless it's after today. Any other is refused if it's after today or before the purchase, if she has a used visit that day, or if she has none of that kind unused. Otherwise it's recorded, unless perhaps a visit of that kind is fixed, more of it are used or planned than were bought, or a past visit is neither attended nor missed. The planning that follows is a separate step, which may be refused.
- Attending, missing or releasing a fixed visit ends that fixing, and none on another day. Fixing a visit ends none, and fixing it again changes nothing. A release is refused just when no visit is fixed on that date.
- A restart lifts the maximum gaps after all the visits that she's had, and after none that's planned. No restart brings back a gap that was lifted after a used visit.
- A restart of one kind does the same for her visits of that kind, and changes nothing for another kind's. It's refused just when her package doesn't list the kind.
- An exchange leaves her one fewer of one kind and one more of the other, and as many in all. One that's refused changes nothing.
- An exchange takes a session with no date if there is one, or else the latest missed visit that's still in the plan, or else the last planned one that isn't fixed. It returns the visit that it took. It never takes a used session, a fixed visit, or a past visit that isn't recorded as missed.
- The exchange itself changes no other visit. The planning that follows is a separate step, which may move or drop visits, or be refused.
- An exchange is refused if the kinds are the same, the studio doesn't offer the new one, or she has none of the old one unused. Otherwise it's made, with these possible exceptions:
  - a visit of the old kind is fixed. That this stops it only when all her unused sessions of that kind are fixed is only tested;
  - more of the old kind are used or planned than were bought;
  - a past visit is neither attended nor missed;
  - she already has 2^56 of the new kind.
- In one run of the command, attendance in either form never comes after a restart or an exchange. A miss never comes after a release, a fix or an exchange. A release never comes after a fix or an exchange. The rest of the order is only tested.
- A proposal's `past_maximum` has just the planned waits that are longer than a maximum gap, and its `too_close` just the pairs of used visits that are closer than their minimum, with the true days and limits. Their order, and how many times each is listed, are only tested.
- Planning a course with no fixed visits is refused just when:
  - she has a session, used or not, of a kind that the studio doesn't offer;
  - a gap names such a kind, or is given twice;
  - her big day is on or before the day of purchase;
  - more sessions are used or planned than were bought;
  - a used visit or a restart is dated after today, though a restart may be dated tomorrow if she's had a visit today;
  - a past visit is neither attended nor missed;
  - or a repair is given a date that has no visit.
- With fixed visits, the only other refusal names one of them. That it's deserved is only tested.
- A proposal's `clashes` are just the used visits whose recovery reaches a protected day or the big day, today or later.
- A dry run writes no file.

**Checked on every call.** It's proved that no plan is returned without passing rules.stet, where one that failed would stop the program. It's also proved that a plan passes just when:
- no more sessions are planned than she has left;
- each planned visit comes after every used visit and every earlier planned one, by at least the minimum gap. Where the studio doesn't list that direction, she has recovered and the opposite direction's minimum is kept;
- no planned visit is more than a maximum gap after the nearest earlier visit of those two kinds, if that's of the gap's first kind and isn't before a restart of that kind or of every kind;
- no planned visit or its recovery touches a protected day or reaches the big day;
- no planned visit is in the past, on a closing day, on a trip, on a missed day or outside the package's validity;
- every fixed visit is planned, with its date and kind;
- every other planned visit is on one of her weekdays, and either has her notice or was already planned with that date and kind.

Used visits that were too close don't fail that check, and the wait after the last visit that has a date isn't judged.

**Only tested**
- That the search's plans pass that check, that the most sessions are placed with the fewest moves, and that `is_best`, `gained_by_restart`, `restart_gains_nothing`, `gained_by_any_day`, `gained_by_releasing` and the reasons for unplaced sessions are true. That fixed visits are refused only when no plan keeps them or the search says that it was cut short, that the one named is at fault, and that a sound saved plan is never refused. These are compared with a model that tries every day (model.tests), on:
  - small random courses, and ones that last far longer than they need, with and without weekdays, notice and fixed visits. Only on small ones is it tested that no gain, or lack of one from a restart, goes unsaid;
  - plans and repairs of two to four kinds with three to eight sessions left of each, and gaps of days in place of weeks. Sixty set packages have to get the best plan and repair, and forty more the best plan around fixed visits, or a true refusal. Random ones, with the search cut short, have to say nothing false;
  - repairs of two kinds at a time, with the sample studio's own gaps.
- That no session could simply be added, and no old date given back. The model tries every such change to small and long plans whose search was cut short.
- That withdrawing a kind that she has none of changes no plan.
- The list of changes, the report and the rest of the command: what it reads and saves, two runs at once and a crash during a save. test/busy_year.py runs the built program through 60 sessions and 8 missed visits, test/her_diary.py through a year of fixing visits, test/many_exchanges.py through some 5,000 exchanges in one run, test/tight_packages.py through packages of 14 kinds that don't fit, and test/as_a_library.sh runs the example above in a new program.
