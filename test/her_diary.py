#!/usr/bin/env python3
# Runs the built program through a year with a far fuller diary than a real one, and checks every
# saved plan against it without any of the program's code.
import random
from datetime import date, timedelta

from desk import course_text, saved_visits, spacing, write_course, write_studio

rng = random.Random(1)
kinds = [f"kind{number}" for number in range(6)]
start, bought, notice, weekdays = date(2027, 1, 4), 8, 5, {1: "tuesday", 3: "thursday", 5: "saturday"}

gaps = {(kind, kind): (21, 50) for kind in kinds}
write_studio(recovery_days=dict.fromkeys(kinds, 1), gaps=gaps, validity_days=365)
write_course(
    bought_on=start,
    sessions=dict.fromkeys(kinds, bought),
    weekdays=list(weekdays.values()),
    notice_days=notice,
)


# Returns whether the run was accepted. `fixed` is what she has asked for, by her own account.
def run_and_check(today, fixed, *options):
    old_text, old_plan = course_text(), saved_visits("planned")
    result = spacing("--today", today, *options)
    if result.returncode == 2:
        assert course_text() == old_text and any(f"{kind} fixed on {day}" in result.stderr for day, kind in fixed)
        return False

    assert result.returncode in (0, 1), result.stderr
    planned = set(saved_visits("planned"))
    assert set(saved_visits("fixed")) == fixed <= planned
    for day, kind in planned - fixed:
        assert day.weekday() in weekdays
        assert (day, kind) in old_plan or (day - today).days >= notice
    return True


fixed, refused, kept = set(), 0, 0
assert run_and_check(start, fixed)
while planned := saved_visits("planned"):
    today, kind = min(planned)
    was_fixed = (today, kind) in fixed
    fixed.discard((today, kind))
    kept += was_fixed
    option = "--missed" if rng.random() < 0.15 else "--attended"
    if not run_and_check(today, fixed, option, today):
        assert option == "--missed"
        releases = [word for day, _ in fixed for word in ("--release", day)]
        fixed = set()
        assert run_and_check(today, fixed, option, today, *releases)

    day, kind = today + timedelta(rng.randint(1, 150)), rng.choice(kinds)
    if run_and_check(today, fixed | {(day, kind)}, "--fix", f"{day}={kind}"):
        fixed.add((day, kind))
    else:
        refused += 1
assert kept >= 10 and refused >= 10, (kept, refused)
