"""Makes tables for the scripts, and runs the built program on them."""
import os
import subprocess
from fractions import Fraction


def deal(rng, people, needs, weeks):
    """Returns shares that add up, by dealing out the shifts for a few weeks at a time."""
    seats = [shift for shift, need in enumerate(needs) for _ in range(need)]
    shares = [[Fraction(0)] * len(needs) for _ in range(people)]
    left = weeks
    while left:
        stint = rng.randint(1, min(left, weeks // 4 + 1))
        left -= stint
        for person, shift in zip(rng.sample(range(people), len(seats)), seats):
            shares[person][shift] += Fraction(stint, weeks)
    return shares


def as_csv(rows):
    return "\n".join(",".join(map(str, row)) for row in rows)


def run_text(table, options=()):
    command = [os.environ["PROGRAM"], *options]
    return subprocess.run(command, input=table, encoding="utf-8", capture_output=True, timeout=120)


def run(needs, hard, shares, options=()):
    """The shifts are S0, S1 and so on, and the people P0, P1. The first `hard` shifts are hard."""
    rows = [["name"] + [f"S{at}" for at in range(len(needs))], ["needs"] + needs]
    rows += [["hard"] + ["yes"] * hard] + [[f"P{at}"] + row for at, row in enumerate(shares)]
    return run_text(as_csv(rows), options)


def calendar_options(first_day, weeks, away):
    """Saves the text `away` in a file, and returns the options for a calendar that uses it."""
    with open("away.csv", "w", encoding="utf-8") as file:
        file.write(away)
    return ["--from", str(first_day), "--weeks", str(weeks), "--away", "away.csv"]
