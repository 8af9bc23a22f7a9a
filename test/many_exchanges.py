#!/usr/bin/env python3
# Has the built program exchange far more sessions than a real package holds, in one run, and checks
# the report and the saved course without any of the program's code.
import json
import os
import subprocess
import tempfile

bought, today = 5000, "2027-01-04"

scratch = tempfile.TemporaryDirectory()
os.chdir(scratch.name)

with open("studio.json", "w") as file:
    json.dump({"recovery_days": {"laser": 5, "facial": 6}, "validity_days": 365}, file)
with open("course.json", "w") as file:
    json.dump({"bought_on": today, "sessions": {"laser": bought}}, file)


def spacing(*options):
    return subprocess.run(
        [os.environ["PROGRAM"], "studio.json", "course.json", "--today", today, *options],
        capture_output=True, text=True, timeout=120)


def saved():
    with open("course.json") as file:
        return json.load(file)


assert spacing().returncode == 1
before = saved()
used, *days = [visit["date"] for visit in before["planned"]]
missed, fixed = [days[3], days[20]], days[-1]
options = ["--attended", used, "--missed", missed[1], "--missed", missed[0], "--fix", f"{fixed}=laser"]
exchange = ["--exchange", "laser=facial"]

one_too_many = spacing(*options, *exchange * (bought - 1))
assert one_too_many.returncode == 2 and "is fixed" in one_too_many.stderr and saved() == before

result = spacing(*options, *exchange * (bought - 2))
assert result.returncode == 1, result.stderr
given_up = missed[::-1] + [day for day in days[::-1] if day not in missed and day != fixed]
lines = ["Exchanged: 1 laser for 1 facial."] * (bought - 1 - len(days))
lines += [f"Exchanged: the laser on {day} for 1 facial." for day in given_up]
assert "\n\n" + "\n".join(lines) + "\nUnplaced: facial" in result.stdout

course = saved()
assert list(course["sessions"].items()) == [("laser", 2), ("facial", bought - 2)]
assert [visit["date"] for visit in course["used"] + course["planned"] if visit["kind"] == "laser"] == [used, fixed]
