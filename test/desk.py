# What the scripts in this folder share: writing the two files, running the built program on them,
# and reading the saved course. It judges nothing, since each script has its own checks.
import json
import os
import subprocess
import tempfile
from datetime import date
from pathlib import Path

_scratch = tempfile.TemporaryDirectory()
_studio, _course = Path(_scratch.name, "studio.json"), Path(_scratch.name, "course.json")


# `gaps` has the (minimum, maximum) for each (from, to).
def write_studio(gaps=None, **fields):
    if gaps:
        fields["gaps"] = [
            {"from": a, "to": b, "min_days": low, "max_days": high} for (a, b), (low, high) in gaps.items()]
    _studio.write_text(json.dumps(fields))


def write_course(**fields):
    _course.write_text(json.dumps(fields, default=date.isoformat))


def spacing(*options, **environment):
    return subprocess.run(
        [os.environ["PROGRAM"], _studio.name, _course.name, *map(str, options)],
        cwd=_scratch.name, env={**os.environ, **environment}, capture_output=True, text=True, timeout=120)


def course_text():
    return _course.read_text()


def saved_course():
    return json.loads(course_text())


# The "used", "planned" or "fixed" visits, each as (date, kind), in the file's order.
def saved_visits(field):
    return [(date.fromisoformat(visit["date"]), visit["kind"]) for visit in saved_course().get(field, [])]
