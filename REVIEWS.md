# Reviews

## 2027-01-07, at 0f1a05a
No bug found.

### What was tried
- **Against a separate exhaustive planner:** some 55,000 runs of the command on 7,800 small random courses, mixing attendance, misses, restarts, releases, fixes, exchanges, new trips, weekdays and notice. They agreed on the sessions placed, the moves, the refusals, the exchange lines, the saved totals and the gains, and no reason for an unplaced session was found false.
- **From a known answer:** some 4,900 courses of real size were planned, planned afresh around a few of their own dates, and given an exchange. No fixed date was refused, and no exchange cost a second session.
- **Time:** some 10,500 plans and repairs, with up to 16 kinds and packages valid for up to a century. None panicked, and the slowest took 8.5 seconds. A package of 190 sessions, a protected day in 9999, counts of 2^56 and the longest notice each took under 2 seconds.
- **Files:** empty, cut short, with a byte order mark, with a repeated or unknown name, through a link, piped in, and the studio given as the course. Twelve exchanges at once were all saved. A full disk on the output exits with 3, with the plan saved.
- **Text and dates:** kinds in Korean, or with spaces, `=` or control characters; both ends of the calendar; three time zones.
- **The library,** from a new program: a fix, a miss and an exchange, with many ties, and efforts from -1 to the largest.

### For the owner to decide
None of these breaks a written rule, but each could hurt a client. They use the sample studio, with packages bought on 2027-01-04 and `--today 2027-01-04`.

1. **A second package isn't seen.** Two files with 1 laser each both get a laser on 01-04, with no warning. Listing another package's peel under `used` is refused unless it's also added to `sessions`. Should the gaps hold across her packages?
2. **A kind that the studio withdraws blocks her file.** With laser taken out of the studio's file, `--exchange laser=facial` on a package of 1 laser exits with 2: "the studio has no treatment called laser". So does every run on a file whose lasers were already exchanged down to 0, since that row stays. Should she be able to trade a withdrawn kind, and should a row of 0 matter?
3. **An exchange can take a good visit and leave one that she can't keep.** She has lasers on 01-04, 01-25 and 02-15, and a trip on 01-25 is added. `--exchange laser=facial` gives up 02-15 and moves 01-25 to 01-26. Giving up 01-25 would have moved nothing, and `--missed 2027-01-25` in the same run asks for that. Should such a visit go first?
4. **An exchange is saved even when it's of no use, and a repeat trades again.** A package that expired months ago still trades a laser for a facial, and exits with 1. Running the same command twice trades two sessions. That's easy to do after exit code 1 or 3, which look like failures but have saved. Should the report say that the exchange was saved?
5. **A miss can't be taken back.** After `--missed 2027-01-04` by mistake on the sample bride, `--attended 2027-01-04` says "no visit is planned". Until her file is edited by hand, the laser that she had binds no gap.
6. **A search that's cut short can cost a session or a fixed date.** One package of 8 kinds got 32 sessions where 33 fit, and two runs with 11 and 13 kinds were refused for a fixed visit that wasn't ruled out. Each said that the search was incomplete, but the command has no way to ask for more effort.

## 2027-01-07, second review, at d287bbe
One bug found.

### Bug: fixing one late visit cancels ten others, though every session fits
**Input.** studio.json is the sample studio with two changes: `"validity_days": 365`, and `"max_days": 14` in the gap from laser to booster. course.json is:

    {"bought_on": "2027-01-04", "sessions": {"laser": 8, "peel": 5, "booster": 2, "facial": 4}}

The first two of these runs exit with 0, and leave 18 visits planned.

    spacing studio.json course.json --today 2027-01-04
    spacing studio.json course.json --today 2027-01-05 --attended 2027-01-04
    spacing studio.json course.json --today 2027-01-05 --fix 2027-10-26=booster

**The right answer.** The third run should plan all 18, and exit with 0, since the rest is planned around a fixed visit with the most sessions and then the fewest moves. Her lasers have to spread out. But even with the laser dates that the program chose, all 18 fit, and the facials on 01-07, 02-10 and 05-20 and the peel on 05-03 can stay.

**What it did.** In half a second it planned just the 7 lasers and the fixed booster, saved that, and exited with 1. It dropped all 5 peels, all 4 facials and the other booster, with "No place was found among the other treatments", though up to six weeks lie empty between the lasers. The same command, run again, places all 18. But her old dates are gone from the file by then, so nine of the ten come back on other days.

The report does say that not every order was tried. But README.md allows for "a session short" or "a needless move" in a tight package, and point 6 above saw no more than that. This is over half of her bookings, and a facial in two days' time is cancelled with nothing in its way. The library gives the same 8 at its default effort, and 18 at four times that.

**How often.** In some 137,000 runs that fixed one visit of a course under way, at random studios with 3 to 5 kinds and a maximum gap between two kinds, 170 left out two or more sessions that the next run placed. Of those, 65 left out ten or more, and the worst planned 8 where 32 fit. It wasn't seen in 78,000 runs with the sample studio's own gaps.

### What else was tried
- **Courses followed through time:** some 9,900 runs on 900 courses of real size, with narrow gaps, maximums between kinds, few weekdays and years of closing days. A separate checker found every plan sound. Each plan was probed by adding a session and by putting a moved visit back, and the quick ones by planning again and by reversing the kinds. None that was given as the best was beaten. Fifteen had a needless move, and all of those said that the search was incomplete. No run panicked or took over 12 seconds.
- **Taking the report's advice:** some 4,000 lines on what a restart, any weekday or releasing would gain. Each gained just what it said.
- **Against the program as it was** before exchanges, and before her diary: 1,700 runs on the files that it saved gave the same reports and exit codes, about as fast.
- **Files edited by hand:** 4,000 with unsorted visits, two on a day, and visits before the purchase or after expiry. Each got a sound plan, or was refused with nothing saved.
- **Saving:** an edit during a run is kept, and the exchange is made once. A kill during the search, or a failed write, leaves the file as it was. Closed standard streams, a private file, and long or odd file names did no harm.
- **Options and the clock:** repeated, misspelled and malformed options, and eleven ways to set the time zone, at an hour when Seoul's date isn't UTC's.

### For the owner to decide
Neither breaks a written rule. Both start from the sample bride, planned with `--today 2027-01-04`.

7. **Today's visit is moved even if she has already had it.** She has her laser on 01-04, and asks at the desk to protect 01-09. If that's entered and run before `--attended`, the laser moves to 04-13, with no warning that her recovery reaches 01-09. `--attended 2027-01-04` then says "no visit is planned". Should moving today's visit come with a warning?
8. **A mistyped big day erases her bookings.** With 2026-05-01 for 2027-05-01, the next run drops all 14 visits and saves that. Their dates are then only in that run's report. Should a big day before the purchase be refused?
