#!/usr/bin/env python3
"""Gives the built program random tables, and audits what it prints with Python's own fractions."""
import math
import random
import re
from collections import Counter
from fractions import Fraction

from printout import audit_figures, read_cycle
from tables import deal, run


def audit_rota(needs, hard, shares, output):
    printed = read_cycle(output, needs)
    length = len(printed.weeks)
    assert length == math.lcm(*(share.denominator for row in shares for share in row))
    turns = Counter(turn for week in printed.weeks for turn in week.items())
    for person, own in enumerate(shares):
        for shift, share in enumerate(own):
            assert turns[person, shift] == share * length, f"P{person}'s share of S{shift} is off"
    audit_figures(printed, shares, hard)


def faults(needs, shares):
    for at, (need, total) in enumerate(zip(needs, map(sum, zip(*shares)))):
        if total != need:
            people = "1 person" if need == 1 else f"{need} people"
            yield f"S{at} needs {people}, so its shares must add up to {need}, not {total}"
    for at, total in enumerate(map(sum, shares)):
        if total > 1:
            yield f"P{at}'s shares add up to {total}, which is more than one shift a week"


def too_long(shares):
    length = 1
    for person, row in enumerate(shares):
        for shift, share in enumerate(row):
            length = math.lcm(length, share.denominator)
            if length > 100_000:
                whose = f"P{person}'s share of S{shift}"
                return [f"{whose} takes the cycle past 100,000 weeks: use simpler fractions"]
    return []


def audit(needs, hard, shares):
    done = run(needs, hard, shares)
    reasons = list(faults(needs, shares)) or too_long(shares)
    if reasons:
        assert done.stderr == "".join(f"rota: {reason}\n" for reason in reasons), done.stderr
        assert (done.returncode, done.stdout) == (1, "")
    else:
        assert done.returncode == 0 and not re.search(r"[SP]\d+", done.stderr), done.stderr
        audit_rota(needs, hard, shares, done.stdout)


def awkward(rng, most_weeks):
    weeks = rng.randint(1, most_weeks)
    return Fraction(rng.randint(0, weeks), weeks)


def split_seats(rng, people, needs, most_weeks):
    """Has two people split each seat awkwardly. The shifts add up, but a person may not."""
    shares = [[Fraction(0)] * len(needs) for _ in range(people)]
    for shift, need in enumerate(needs):
        crew = rng.sample(shares, 2 * need)
        for one, other in zip(crew[:need], crew[need:]):
            one[shift] = awkward(rng, most_weeks)
            other[shift] = 1 - one[shift]
    return shares


def main():
    rng = random.Random(1)
    for _ in range(60):
        needs = [rng.randint(0, 3) for _ in range(rng.randint(1, 4))]
        shares = deal(rng, max(1, sum(needs) + rng.randint(0, 4)), needs, rng.randint(1, 15))
        hard = rng.randint(0, len(needs))
        audit(needs, hard, shares)
        rng.choice(shares)[rng.randrange(len(needs))] = Fraction(rng.randint(0, 4), 4)
        audit(needs, hard, shares)

    for most_weeks in [1_000, 100_000, 3_000_000_000] * 30:
        needs = [rng.randint(1, 3) for _ in range(rng.randint(1, 4))]
        shares = split_seats(rng, rng.randint(6, 12), needs, most_weeks)
        rng.choice(shares)[rng.randrange(len(needs))] = awkward(rng, most_weeks)
        audit(needs, 0, shares)

    refused_for_length = 0
    for most_weeks in [200, 1_000, 100_000, 3_000_000_000] * 30:
        needs = [rng.randint(1, 3) for _ in range(rng.randint(3, 4))]
        shares = split_seats(rng, 40, needs, most_weeks)
        audit(needs, 0, shares)
        refused_for_length += bool(too_long(shares)) and not any(faults(needs, shares))
    assert refused_for_length >= 30

    for weeks in [100_000, 100_001]:
        audit([1], 1, [[Fraction(1, weeks)], [Fraction(weeks - 1, weeks)]])

    # Each total has hundreds of digits or more.
    audit([3] * 21, 8, [[awkward(rng, 3_000_000_000) for _ in range(21)] for _ in range(200)])
    audit([3] * 21, 8, [[Fraction(1, 2)] * 21] * 200)  # every shift and person is at fault
    audit([3] * 21, 8, deal(rng, 200, [3] * 21, 120))  # a large team
    audit([1, 2, 2], 2, deal(rng, 8, [1, 2, 2], 27_720))  # a cycle for every fraction to twelfths


main()
