#!/usr/bin/env python3
# Has the built program plan packages of far more kinds than will fit, and then record a treatment
# that wasn't planned. It checks, without any of the program's code, that every saved plan keeps its
# gaps, and that no session could simply be added and no old date given back.
import random
from datetime import date, timedelta

from desk import saved_visits, spacing, write_course, write_studio

kinds = [f"kind{number}" for number in range(14)]
days = [date(2027, 1, 4) + timedelta(number) for number in range(180)]


def keeps_gaps(gaps, visits):
    latest = {}
    for day, kind in sorted(visits):
        for other, last in latest.items():
            low, high = gaps[other, kind]
            is_waiting = high is not None and last >= latest.get(kind, last)
            if (day - last).days < low or (is_waiting and (day - last).days > high):
                return False
        latest[kind] = day
    return True


def run_and_check(gaps, bought, *options):
    before = saved_visits("planned")
    result = spacing("--today", days[0], *options)
    assert result.returncode == 1 and "not every order" in result.stdout, result

    planned = saved_visits("planned")
    visits = saved_visits("used") + planned
    assert keeps_gaps(gaps, visits)
    for kind in kinds:
        if sum(other == kind for _, other in visits) < bought[kind]:
            assert not any(keeps_gaps(gaps, visits + [(day, kind)]) for day in days), kind
    for lost in set(before) - set(planned):
        for moved in set(planned) - set(before):
            if moved[1] == lost[1]:
                assert not keeps_gaps(gaps, [lost if visit == moved else visit for visit in visits]), lost


# With each of these, the search's own passes leave out a session that has a free day.
for seed in [84, 179, 195, 230, 487]:
    rng = random.Random(seed)
    gaps = {(a, b): (rng.randint(1, 14), rng.choice([None] * 9 + [21])) for a in kinds for b in kinds}
    gaps.update({(kind, kind): (rng.randint(14, 28), rng.choice([None, 35])) for kind in kinds})
    bought = {kind: rng.randint(2, 8) for kind in kinds}
    write_studio(recovery_days=dict.fromkeys(kinds, 0), gaps=gaps, validity_days=len(days))
    write_course(bought_on=days[0], sessions=bought)

    run_and_check(gaps, bought)
    had = next(kind for kind in kinds if (days[0], kind) not in saved_visits("planned"))
    run_and_check(gaps, bought, "--attended", f"{days[0]}={had}")
    assert saved_visits("used") == [(days[0], had)]
