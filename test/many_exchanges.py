#!/usr/bin/env python3
# Has the built program exchange far more sessions than a real package holds, in one run, and checks
# the report and the saved course without any of the program's code.
from desk import course_text, saved_course, saved_visits, spacing, write_course, write_studio

bought, today = 5000, "2027-01-04"

write_studio(recovery_days={"laser": 5, "facial": 6}, validity_days=365)
write_course(bought_on=today, sessions={"laser": bought})

assert spacing("--today", today).returncode == 1
before = course_text()
used, *days = [day for day, _ in saved_visits("planned")]
missed, fixed = [days[3], days[20]], days[-1]
options = ["--today", today, "--attended", used, "--missed", missed[1], "--missed", missed[0], "--fix", f"{fixed}=laser"]
exchange = ["--exchange", "laser=facial"]

one_too_many = spacing(*options, *exchange * (bought - 1))
assert one_too_many.returncode == 2 and "is fixed" in one_too_many.stderr and course_text() == before

result = spacing(*options, *exchange * (bought - 2))
assert result.returncode == 1, result.stderr
given_up = missed[::-1] + [day for day in days[::-1] if day not in missed and day != fixed]
lines = ["Exchanged: 1 laser for 1 facial."] * (bought - 1 - len(days))
lines += [f"Exchanged: the laser on {day} for 1 facial." for day in given_up]
assert "\n\n" + "\n".join(lines) + "\nUnplaced: facial" in result.stdout

assert list(saved_course()["sessions"].items()) == [("laser", 2), ("facial", bought - 2)]
assert [day for day, kind in saved_visits("used") + saved_visits("planned") if kind == "laser"] == [used, fixed]
