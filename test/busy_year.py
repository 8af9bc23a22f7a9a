#!/usr/bin/env python3
# Runs the built program through a year of missed and attended visits, on a package far larger than
# a real one, and checks every saved plan without any of the program's code.
import random
from datetime import date, timedelta

from desk import saved_course, saved_visits, spacing, write_course, write_studio

rng = random.Random(1)
kinds = [f"kind{number}" for number in range(6)]
recovery = {kind: number % 4 for number, kind in enumerate(kinds)}
gaps = {(a, b): (rng.randint(2, 9), None) for a in kinds for b in kinds}
gaps.update({(kind, kind): (14 + 2 * number, 60) for number, kind in enumerate(kinds)})
start, big_day, protected = date(2027, 1, 4), date(2027, 12, 18), date(2027, 9, 15)
trip = (date(2027, 6, 1), date(2027, 6, 20))
bought = 10
attended, missed = [], []  # What really happened, which the saved course has to match.

write_studio(recovery_days=recovery, gaps=gaps, closed_weekdays=["sunday"], validity_days=365)
write_course(
    bought_on=start,
    sessions=dict.fromkeys(kinds, bought),
    trips=[f"{trip[0]}..{trip[1]}"],
    protected=[protected],
    big_day=big_day,
)


def run_and_check(today, *options):
    result = spacing("--today", today, *options)
    used, planned = saved_visits("used"), saved_visits("planned")
    everything = used + planned
    assert result.returncode == (0 if len(everything) == bought * len(kinds) else 1), result.stderr
    assert used == attended and saved_course()["missed"] == [str(day) for day in missed]
    assert all(day >= today and day not in missed for day, _ in planned)

    for at, (day, kind) in enumerate(everything):
        healed = day + timedelta(recovery[kind])
        assert day.weekday() != 6 and not trip[0] <= day <= trip[1]
        assert healed < big_day and not day <= protected <= healed
        assert all((day - other_day).days >= gaps[other, kind][0] for other_day, other in everything[:at])

    rows = [line.split() for line in result.stdout.splitlines()]
    for kind in kinds:
        days = [day for day, other in everything if other == kind]
        assert all((b - a).days <= gaps[kind, kind][1] for a, b in zip(days, days[1:]))
        had = sum(other == kind for _, other in used)
        assert [kind, *map(str, (bought, had, len(days) - had, bought - len(days)))] in rows
    return used, planned


used, planned = run_and_check(start)
assert len(planned) == bought * len(kinds)

while planned:
    today, before = planned[0][0], planned
    is_missed = len(used) % 8 == 3 and len(missed) <= len(used) // 8
    if is_missed:
        missed.append(today)
    else:
        attended.append(planned[0])
    used, planned = run_and_check(today, "--missed" if is_missed else "--attended", today)
    moves = len(set(before) - set(used + planned))
    assert moves <= (3 if is_missed else 0), (today, moves)
assert len(used) == bought * len(kinds) and len(missed) == 8

# Without --today it goes by the clock, for which a package from long ago has expired.
write_course(bought_on="2001-01-01", sessions={kinds[0]: 2})
result = spacing(TZ="KST-9")
assert result.returncode == 1 and "Unplaced: kind0 1 to 2 of 2." in result.stdout, result
