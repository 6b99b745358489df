"""Makes tables for the scripts, runs the built program on them, and reads its printout."""
import os
import re
import subprocess
from fractions import Fraction


def deal(rng, people, needs, weeks):
    """Returns shares that add up, by dealing out the shifts for a few weeks at a time."""
    seats = [shift for shift, need in enumerate(needs) for _ in range(need)]
    shares = [[Fraction(0)] * len(needs) for _ in range(people)]
    left = weeks
    while left:
        stint = rng.randint(1, min(left, weeks // 4 + 1))
        left -= stint
        for person, shift in zip(rng.sample(range(people), len(seats)), seats):
            shares[person][shift] += Fraction(stint, weeks)
    return shares


def run(needs, hard, shares, options=()):
    rows = [["name"] + [f"S{at}" for at in range(len(needs))], ["needs"] + needs]
    rows += [["hard"] + ["yes"] * hard] + [[f"P{at}"] + row for at, row in enumerate(shares)]
    table = "\n".join(",".join(map(str, row)) for row in rows)
    command = [os.environ["PROGRAM"], *options]
    return subprocess.run(command, input=table, text=True, capture_output=True, timeout=120)


def cells(table):
    return [re.split(" {2,}", line.strip()) for line in table.splitlines()[1:]]


def drift_rows(person, shares, hard):
    """Returns the rows that a person should get, each with the shifts that it counts."""
    own = [at for at, share in enumerate(shares) if share]
    rows = [(person, f"S{at}*" if at < hard else f"S{at}", [at]) for at in own]
    if sum(at < hard for at in own) > 1:
        rows.append((person, "(hard shifts)", range(hard)))
    if len(own) != 1:
        rows.append((person, "(all shifts)", range(len(shares))))
    return rows
