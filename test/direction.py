#!/usr/bin/env python3
"""Checks that a name in any script is printed where one in ASCII is, and marked if it needs to be.

Python's own Unicode tables say which letters run from right to left.
"""
import random
import re
import sys
import unicodedata

from tables import as_csv, calendar_options, deal, run_text

MARK = "\u200e"


def is_right_to_left(char):
    return char.isalpha() and unicodedata.bidirectional(char) in ("R", "AL")


def shown(name):
    return MARK + name + MARK if any(map(is_right_to_left, name)) else name


def printout(table, away=None):
    done = run_text(table, [] if away is None else calendar_options("2027-01-04", 8, away))
    assert done.returncode == 0, done.stderr
    return done.stdout


def audit_every_character(chars):
    """Each right-to-left letter gets a name to itself, and the other characters share names."""
    others = "".join(char for char in chars if not is_right_to_left(char))
    parts = [*filter(is_right_to_left, chars), *re.findall(".{1,50}", others)]
    names = [f"{at}:{part}:" for at, part in enumerate(parts)]
    rows = printout("\n".join([",Fri", "needs,0", *names])).split("\n")[-len(names) - 1:-1]
    for name, row in zip(names, rows):
        assert row.startswith(shown(name) + "  "), ascii(name)


def audit_every_place(rng, letters):
    """Renames the people and shifts, keeping each name's width, and expects nothing else to move."""
    needs = [rng.randint(1, 2) for _ in range(rng.randint(1, 3))]
    shares = deal(rng, sum(needs) + 2, needs, 12)
    rows = [["name", *(f"S{at}" + "x" * rng.randint(1, 9) for at in range(len(needs)))]]
    rows += [["needs", *needs], ["hard", *(rng.choice(["yes", "no"]) for _ in needs)]]
    rows += [[f"P{at}" + "x" * rng.randint(1, 9), *row] for at, row in enumerate(shares)]
    table = as_csv(rows)
    crews = [[row[0] for row in rows[3:] if row[at + 1]] for at in range(len(needs))]
    spare = [row[0] for row in rows[3:]
             if all(row[0] not in crew or len(crew) > sum(needs) for crew in crews)]
    away = "".join(f"{name},2027-01-04,2027-01-31\n" for name in spare[:1])

    pattern = re.compile(r"[SP]\dx+")
    new = {old: old if rng.random() < 0.2 else
           "".join(rng.sample([old[1], *rng.choices(letters, k=len(old) - 1)], len(old)))
           for old in pattern.findall(table)}

    def renamed(text, form):
        return text and pattern.sub(lambda old: form(new[old[0]]), text)

    # A name may be typed, or copied from a printout, or carry marks that it doesn't need.
    for spells in (None, away):
        expected = renamed(printout(table, spells), shown)
        for form in (str, shown, MARK.join):
            assert printout(renamed(table, form), renamed(spells, form)) == expected, expected
    return "Changes from the cycle:" in expected


def main():
    chars = [char for char in map(chr, range(0x80, sys.maxunicode + 1)) if char.isprintable()]
    audit_every_character(chars)
    rng, letters = random.Random(1), list(filter(is_right_to_left, chars))
    assert sum(audit_every_place(rng, letters) for _ in range(40)) >= 20


main()
