# Reviews

## 2027-01-07, at 0f1a05a
No bug found.

### What was tried
- **Against a separate exhaustive planner:** some 55,000 runs of the command on 7,800 small random courses, mixing attendance, misses, restarts, releases, fixes, exchanges, new trips, weekdays and notice. They agreed on the sessions placed, the moves, the refusals, the exchange lines, the saved totals and the gains, and no reason for an unplaced session was found false.
- **From a known answer:** some 4,900 courses of real size were planned, planned afresh around a few of their own dates, and given an exchange. No fixed date was refused, and no exchange cost a second session.
- **Time:** some 10,500 plans and repairs, with up to 16 kinds and packages valid for up to a century. None panicked, and the slowest took 8.5 seconds. A package of 190 sessions, a protected day in 9999, counts of 2^56 and the longest notice each took under 2 seconds.
- **Files:** empty, cut short, with a byte order mark, with a repeated or unknown name, through a link, piped in, and the studio given as the course. Twelve exchanges at once were all saved. A full disk on the output exits with 3, with the plan saved.
- **Text and dates:** kinds in Korean, or with spaces, `=` or control characters; both ends of the calendar; three time zones.
- **The library,** from a new program: a fix, a miss and an exchange, with many ties, and efforts from -1 to the largest.

### For the owner to decide
None of these breaks a written rule, but each could hurt a client. They use the sample studio, with packages bought on 2027-01-04 and `--today 2027-01-04`.

1. **A second package isn't seen.** Two files with 1 laser each both get a laser on 01-04, with no warning. Listing another package's peel under `used` is refused unless it's also added to `sessions`. Should the gaps hold across her packages?
2. **A kind that the studio withdraws blocks her file.** With laser taken out of the studio's file, `--exchange laser=facial` on a package of 1 laser exits with 2: "the studio has no treatment called laser". So does every run on a file whose lasers were already exchanged down to 0, since that row stays. Should she be able to trade a withdrawn kind, and should a row of 0 matter?
3. **An exchange can take a good visit and leave one that she can't keep.** She has lasers on 01-04, 01-25 and 02-15, and a trip on 01-25 is added. `--exchange laser=facial` gives up 02-15 and moves 01-25 to 01-26. Giving up 01-25 would have moved nothing, and `--missed 2027-01-25` in the same run asks for that. Should such a visit go first?
4. **An exchange is saved even when it's of no use, and a repeat trades again.** A package that expired months ago still trades a laser for a facial, and exits with 1. Running the same command twice trades two sessions. That's easy to do after exit code 1 or 3, which look like failures but have saved. Should the report say that the exchange was saved?
5. **A miss can't be taken back.** After `--missed 2027-01-04` by mistake on the sample bride, `--attended 2027-01-04` says "no visit is planned". Until her file is edited by hand, the laser that she had binds no gap.
6. **A search that's cut short can cost a session or a fixed date.** One package of 8 kinds got 32 sessions where 33 fit, and two runs with 11 and 13 kinds were refused for a fixed visit that wasn't ruled out. Each said that the search was incomplete, but the command has no way to ask for more effort.
