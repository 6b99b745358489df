#!/usr/bin/env python3
"""Audits calendars as cover.py does, where two people are away for long, in rows that overlap."""
import itertools
import random
from datetime import date, timedelta

from cover import audit, crew, new_team, seen, with_names


def long_spells(rng, team, days):
    """Has them away in the first half, so that much is left to pay back in the second."""
    people = rng.sample(range(len(team.shares)), 2)
    firsts = [rng.choice(days[:len(days) // 4]) for _ in range(rng.randint(3, 7))]
    return [(rng.choice(people), first, first + timedelta(rng.randrange(2 * len(days))), None)
            for first in firsts]


def days_off(rng, team, days):
    """Has people away for a day, who name someone that the cycle has on the same shift."""
    for day, usual in zip(days, itertools.cycle(team.cycle)):
        on_shift = sorted(crew(usual, rng.randrange(len(team.needs))))
        if len(on_shift) > 1:
            person, p = rng.sample(on_shift, 2)
            yield person, day, day, p


def main():
    rng = random.Random(1)
    days = [date(2027, 1, 4) + timedelta(7 * week) for week in range(32)]
    for _ in range(150):
        needs = [rng.choice([1, 1, 2]) for _ in range(rng.randint(1, 2))]
        team = new_team(rng, sum(needs) + rng.randint(2, 3), needs, rng.randint(3, 12))
        audit(rng, team, days, with_names(rng, team, long_spells(rng, team, days)))
        audit(rng, team, days, list(days_off(rng, team, days)))
        both = rng.sample(range(len(team.shares)), 2)  # They come back owed turns together.
        audit(rng, team, days, [(person, days[0], days[20], None) for person in both])
    kinds = ["noted already", "an earlier row names {other}, though {p} is on that shift anyway"]
    kinds += ["left on", "next in line", "stayed owed"]
    assert all(seen[kind] >= 30 for kind in kinds), seen


main()
