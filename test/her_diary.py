#!/usr/bin/env python3
# Runs the built program through a year with a far fuller diary than a real one, and checks every
# saved plan against it without any of the program's code.
import json
import os
import random
import subprocess
import tempfile
from datetime import date, timedelta

rng = random.Random(1)
kinds = [f"kind{number}" for number in range(6)]
start, bought, notice, weekdays = date(2027, 1, 4), 8, 5, {1: "tuesday", 3: "thursday", 5: "saturday"}

scratch = tempfile.TemporaryDirectory()
os.chdir(scratch.name)

with open("studio.json", "w") as file:
    gaps = [{"from": kind, "to": kind, "min_days": 21, "max_days": 50} for kind in kinds]
    json.dump({"recovery_days": {kind: 1 for kind in kinds}, "gaps": gaps, "validity_days": 365}, file)
with open("course.json", "w") as file:
    json.dump({
        "bought_on": str(start),
        "sessions": {kind: bought for kind in kinds},
        "weekdays": list(weekdays.values()),
        "notice_days": notice,
    }, file)


def saved():
    with open("course.json") as file:
        return file.read()


def visits(text, field):
    return {(date.fromisoformat(visit["date"]), visit["kind"]) for visit in json.loads(text).get(field, [])}


# Returns whether the run was accepted. `fixed` is what she has asked for, by her own account.
def run_and_check(today, fixed, *options):
    before = saved()
    result = subprocess.run(
        [os.environ["PROGRAM"], "studio.json", "course.json", "--today", str(today), *map(str, options)],
        capture_output=True, text=True, timeout=120)
    if result.returncode == 2:
        assert saved() == before and any(f"{kind} fixed on {day}" in result.stderr for day, kind in fixed)
        return False

    assert result.returncode in (0, 1), result.stderr
    planned = visits(saved(), "planned")
    assert visits(saved(), "fixed") == fixed <= planned
    for day, kind in planned - fixed:
        assert day.weekday() in weekdays
        assert (day, kind) in visits(before, "planned") or (day - today).days >= notice
    return True


fixed, refused, kept = set(), 0, 0
assert run_and_check(start, fixed)
while planned := visits(saved(), "planned"):
    today, kind = min(planned)
    was_fixed = (today, kind) in fixed
    fixed.discard((today, kind))
    kept += was_fixed
    option = "--missed" if rng.random() < 0.15 else "--attended"
    if not run_and_check(today, fixed, option, today):
        assert option == "--missed"
        releases = [word for day, _ in fixed for word in ("--release", day)]
        fixed = set()
        assert run_and_check(today, fixed, option, today, *releases)

    day, kind = today + timedelta(rng.randint(1, 150)), rng.choice(kinds)
    if run_and_check(today, fixed | {(day, kind)}, "--fix", f"{day}={kind}"):
        fixed.add((day, kind))
    else:
        refused += 1
assert kept >= 10 and refused >= 10, (kept, refused)
