#!/usr/bin/env python3
"""Measures the spread in what the built program prints, for teams of real sizes.

Most tables come from a rota in which everyone's hard shifts are perfectly even, so any unevenness
is the search's own. The search may miss that rota, and the limits leave room for its luck: they
also held with three other seeds for it.
"""
import random
from fractions import Fraction

from printout import read_cycle
from tables import deal, run


def from_even_rota(rng, people, needs, hard, weeks):
    """Returns the shares of a rota in which hard shifts come every 2, 3, 4 or 6 weeks."""
    seats = [shift for shift, need in enumerate(needs) for _ in range(need)]
    while True:
        intervals = [rng.choice([2, 3, 4, 6]) for _ in range(sum(needs[:hard]))]
        if sum(intervals) <= people:
            break
    unused = rng.sample(range(people), people)
    crews = [[unused.pop() for _ in range(interval)] for interval in intervals]

    shares = [[Fraction(0)] * len(needs) for _ in range(people)]
    for week in range(weeks):
        staff = rng.sample([crew[week % len(crew)] for crew in crews], len(crews))
        staff += rng.sample(sorted(set(range(people)) - set(staff)), len(seats) - len(staff))
        for person, shift in zip(staff, seats):
            shares[person][shift] += Fraction(1, weeks)
    return shares


class Spread:
    """What the printouts for some tables show, taken together."""

    def __init__(self, needs, hard, tables):
        self.gaps = []  # for each person with hard shifts, the weeks from each to the next
        self.drift = 0  # the furthest that anyone gets ahead or behind, in any row
        for shares in tables:
            done = run(needs, hard, shares)
            assert done.returncode == 0, done.stderr
            printed = read_cycle(done.stdout, needs)
            weeks, turns = printed.weeks, {}
            for at, week in enumerate(weeks):
                for person, shift in week.items():
                    if shift < hard:
                        turns.setdefault(person, []).append(at)
            for own in turns.values():
                self.gaps.append([b - a for a, b in zip(own, own[1:] + [own[0] + len(weeks)])])
            figures = [Fraction(cell) for row in printed.figures for cell in row[-2:]]
            self.drift = max(self.drift, *figures)

        self.turns = sum(len(own) for own in self.gaps)
        self.back_to_back = sum(own.count(1) for own in self.gaps)
        self.uneven_people = sum(min(own) != max(own) for own in self.gaps)
        # The most weeks by which a gap differs from that person's even interval.
        self.slip = max(
            abs(gap - sum(own) / len(own)) for own in self.gaps for gap in (min(own), max(own))
        )

    def __str__(self):
        return (
            f"{self.back_to_back} of {self.turns} hard shifts come two weeks running, "
            f"{self.uneven_people} of {len(self.gaps)} people have uneven gaps, "
            f"a gap is out by {self.slip} weeks, and someone drifts by {self.drift}"
        )


def spread_of(count, people, needs, hard, weeks):
    rng = random.Random(1)
    tables = [from_even_rota(rng, people, needs, hard, weeks) for _ in range(count)]
    return Spread(needs, hard, tables)


def main():
    small = spread_of(8, people=8, needs=[1, 1, 2], hard=2, weeks=12)
    assert small.uneven_people == 0, small

    ordinary = spread_of(6, people=40, needs=[3] * 7, hard=3, weeks=24)
    assert ordinary.back_to_back == 0 and ordinary.slip <= 2, ordinary
    assert ordinary.uneven_people <= len(ordinary.gaps) / 3, ordinary
    assert ordinary.drift <= 2, ordinary

    large = spread_of(1, people=200, needs=[3] * 21, hard=8, weeks=120)
    assert large.back_to_back <= large.turns / 100 and large.slip <= 4, large

    # The search has little time for each week here, so this relies on the first rosters being fair.
    long = Spread([1, 2, 2], 2, [deal(random.Random(1), 8, [1, 2, 2], 27_720)])
    assert long.drift <= 3, long


main()
