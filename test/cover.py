#!/usr/bin/env python3
"""Audits the built program's calendars for random time away, with and without named stand-ins."""
import random
from datetime import date, timedelta

from calendars import assert_came_up, audit, audit_output, new_team, run_calendar, with_names
from model import Case, Reason, Spell, fullest


def draw(rng, team, weeks, rows):
    """Returns the first day of each week, and some time away in and around them."""
    start = date(2027, 1, 1) + timedelta(rng.randrange(800))
    firsts = [start + timedelta(rng.randint(-20, 7 * weeks + 10)) for _ in range(rows)]
    spells = [Spell(rng.randrange(len(team.shares)), first, first + timedelta(rng.randrange(20)))
              for first in firsts]
    return [start + timedelta(7 * week) for week in range(weeks)], spells


def clashes(rng, team, days):
    """Has as many away together as a week can spare, who name two others between them."""
    for day in days:
        people = rng.sample(range(len(team.shares)), len(team.shares))
        away = people[2:][:len(people) - sum(team.needs)]
        if len(fullest(team, away)[0]) == sum(team.needs):
            yield from (Spell(person, day, day, rng.choice(people[:2])) for person in away)


def audit_small_teams(rng):
    for _ in range(150):
        needs = [rng.choice([0, 1, 1, 1, 2]) for _ in range(rng.randint(1, 4))]
        people = max(sum(needs), min(7, sum(needs) + rng.randint(1, 4)))
        team = new_team(rng, people, needs, rng.randint(1, 12))
        audit(rng, team, *draw(rng, team, rng.randint(1, 20), rng.randint(0, 16)))
    assert_came_up(Case.FILLED, Case.REFUSED, Case.MOVED_BETWEEN_SHIFTS, Case.PAID_BACK)


def audit_longest_calendar(rng):
    team = new_team(rng, 200, [3] * 21, 120)
    days, spells = draw(rng, team, 520, 3_000)
    for rows in (spells, with_names(rng, team, spells)):
        audit_output(team, days, rows, run_calendar(team, days, rows))


def audit_named_stand_ins(rng):
    for _ in range(130):
        needs = [rng.choice([1, 1, 1, 2]) for _ in range(rng.randint(2, 3))]
        team = new_team(rng, min(7, sum(needs) + rng.randint(2, 3)), needs, rng.randint(2, 12))
        days, spells = draw(rng, team, rng.randint(6, 12), rng.randint(4, 12))
        audit(rng, team, days, with_names(rng, team, spells))
        audit(rng, team, days, list(clashes(rng, team, days)))
    assert_came_up(Case.NAME_KEPT, Case.NAME_UNUSABLE, Case.NAMED_TWICE, Case.NAME_GAVE_WAY)
    assert_came_up(*set(Reason) - {Reason.ON_ANYWAY})  # long_spells.py sees to that one.


def main():
    rng = random.Random(1)
    audit_small_teams(rng)
    audit_longest_calendar(rng)
    audit_named_stand_ins(rng)


main()
