#!/usr/bin/env python3
# Runs the built program through a year of missed and attended visits, on a package far larger than
# a real one, and checks every saved plan without any of the program's code.
import json
import os
import random
import subprocess
import tempfile
from datetime import date, timedelta

rng = random.Random(1)
kinds = [f"kind{number}" for number in range(6)]
recovery = {kind: number % 4 for number, kind in enumerate(kinds)}
gaps = {(a, b): (rng.randint(2, 9), None) for a in kinds for b in kinds}
gaps.update({(kind, kind): (14 + 2 * number, 60) for number, kind in enumerate(kinds)})
start, big_day, protected = date(2027, 1, 4), date(2027, 12, 18), date(2027, 9, 15)
trip = (date(2027, 6, 1), date(2027, 6, 20))
bought = 10
attended, missed = [], []  # What really happened, which the saved course has to match.

scratch = tempfile.TemporaryDirectory()
os.chdir(scratch.name)

with open("studio.json", "w") as file:
    listed = [{"from": a, "to": b, "min_days": low, "max_days": high} for (a, b), (low, high) in gaps.items()]
    json.dump({"recovery_days": recovery, "gaps": listed, "closed_weekdays": ["sunday"], "validity_days": 365}, file)
with open("course.json", "w") as file:
    json.dump({
        "bought_on": str(start),
        "sessions": {kind: bought for kind in kinds},
        "trips": [f"{trip[0]}..{trip[1]}"],
        "protected": [str(protected)],
        "big_day": str(big_day),
    }, file)


def spacing(*options, **environment):
    return subprocess.run(
        [os.environ["PROGRAM"], "studio.json", "course.json", *map(str, options)],
        capture_output=True, text=True, timeout=120, env={**os.environ, **environment})


def visits(course, field):
    return [(date.fromisoformat(visit["date"]), visit["kind"]) for visit in course[field]]


def run_and_check(today, *options):
    result = spacing("--today", today, *options)
    with open("course.json") as file:
        course = json.load(file)
    used, planned = visits(course, "used"), visits(course, "planned")
    everything = used + planned
    assert result.returncode == (0 if len(everything) == bought * len(kinds) else 1), result.stderr
    assert used == attended and course["missed"] == [str(day) for day in missed]
    assert all(day >= today and day not in missed for day, _ in planned)

    for at, (day, kind) in enumerate(everything):
        healed = day + timedelta(recovery[kind])
        assert day.weekday() != 6 and not trip[0] <= day <= trip[1]
        assert healed < big_day and not day <= protected <= healed
        assert all((day - other_day).days >= gaps[other, kind][0] for other_day, other in everything[:at])

    rows = [line.split() for line in result.stdout.splitlines()]
    for kind in kinds:
        days = [day for day, other in everything if other == kind]
        assert all((b - a).days <= gaps[kind, kind][1] for a, b in zip(days, days[1:]))
        had = sum(other == kind for _, other in used)
        assert [kind, *map(str, (bought, had, len(days) - had, bought - len(days)))] in rows
    return used, planned


used, planned = run_and_check(start)
assert len(planned) == bought * len(kinds)

while planned:
    today, before = planned[0][0], planned
    is_missed = len(used) % 8 == 3 and len(missed) <= len(used) // 8
    if is_missed:
        missed.append(today)
    else:
        attended.append(planned[0])
    used, planned = run_and_check(today, "--missed" if is_missed else "--attended", today)
    moves = len(set(before) - set(used + planned))
    assert moves <= (3 if is_missed else 0), (today, moves)
assert len(used) == bought * len(kinds) and len(missed) == 8

# Without --today it goes by the clock, for which a package from long ago has expired.
with open("course.json", "w") as file:
    json.dump({"bought_on": "2001-01-01", "sessions": {kinds[0]: 2}}, file)
result = spacing(TZ="KST-9")
assert result.returncode == 1 and "Unplaced: kind0 1 to 2 of 2." in result.stdout, result
