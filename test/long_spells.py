#!/usr/bin/env python3
"""Audits calendars as cover.py does, where two people are away for long, in rows that overlap."""
import random
from datetime import date, timedelta

from cover import audit, new_team, seen, with_names


def long_spells(rng, team, days):
    """Has them away in the first half, so that much is left to pay back in the second."""
    people = rng.sample(range(len(team.shares)), 2)
    firsts = [rng.choice(days[:len(days) // 4]) for _ in range(rng.randint(2, 5))]
    return [(rng.choice(people), first, first + timedelta(rng.randrange(2 * len(days))), None)
            for first in firsts]


def main():
    rng = random.Random(1)
    days = [date(2027, 1, 4) + timedelta(7 * week) for week in range(32)]
    for _ in range(150):
        needs = [rng.choice([1, 1, 2]) for _ in range(rng.randint(1, 2))]
        team = new_team(rng, sum(needs) + rng.randint(2, 3), needs, rng.randint(3, 12))
        audit(rng, team, days, with_names(rng, team, long_spells(rng, team, days)))
    kinds = ["noted already", "an earlier row names {other}, though {p} is on that shift anyway"]
    assert all(seen[kind] >= 30 for kind in kinds), seen


main()
