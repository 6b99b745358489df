#!/usr/bin/env python3
"""Audits calendars as cover.py does, where two people are away for long, in rows that overlap."""
import itertools
import random
from datetime import date, timedelta

from calendars import assert_came_up, audit, new_team, with_names
from model import Case, Reason, Spell, crew


def long_spells(rng, team, days):
    """Has them away in the first half, so that much is left to pay back in the second."""
    people = rng.sample(range(len(team.shares)), 2)
    firsts = [rng.choice(days[:len(days) // 4]) for _ in range(rng.randint(3, 7))]
    return [Spell(rng.choice(people), first, first + timedelta(rng.randrange(2 * len(days))))
            for first in firsts]


def days_off(rng, team, days):
    """Has people away for a day, who name someone that the cycle has on the same shift."""
    for day, usual in zip(days, itertools.cycle(team.cycle)):
        on_shift = sorted(crew(usual, rng.randrange(len(team.needs))))
        if len(on_shift) > 1:
            person, p = rng.sample(on_shift, 2)
            yield Spell(person, day, day, p)


def main():
    rng = random.Random(1)
    days = [date(2027, 1, 4) + timedelta(7 * week) for week in range(32)]
    for _ in range(150):
        needs = [rng.choice([1, 1, 2]) for _ in range(rng.randint(1, 2))]
        team = new_team(rng, sum(needs) + rng.randint(2, 3), needs, rng.randint(3, 12))
        audit(rng, team, days, with_names(rng, team, long_spells(rng, team, days)))
        audit(rng, team, days, list(days_off(rng, team, days)))
        both = rng.sample(range(len(team.shares)), 2)  # They come back owed turns together.
        audit(rng, team, days, [Spell(person, days[0], days[20]) for person in both])
    assert_came_up(Case.NOTED_ALREADY, Reason.ON_ANYWAY)
    assert_came_up(Case.NAMED_LEFT_ON, Case.NEXT_IN_LINE, Case.STAYED_OWED)


main()
