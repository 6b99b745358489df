"""Reads what the built program prints for a table from tables.py, and audits its figures.

A week is a map from those who work to their shifts, both as positions in the table.
"""
import itertools
import re
from collections import namedtuple

Cycle = namedtuple("Cycle", "heading weeks figures")
Calendar = namedtuple("Calendar", "heading days weeks changes figures")


def cells(table):
    """Returns the rows below the table's heading."""
    return [re.split(" {2,}", line.strip()) for line in table.splitlines()[1:]]


def read_week(row, needs):
    crews = [re.findall(r"P(\d+)", cell) for cell in row[1:]]
    assert [len(crew) for crew in crews] == needs, "a shift is wrongly staffed"
    week = {int(person): shift for shift, crew in enumerate(crews) for person in crew}
    assert len(week) == sum(needs), "someone works twice"
    return week


def read_cycle(output, needs):
    heading, weeks, _, figures = output.split("\n\n")
    return Cycle(heading, [read_week(row, needs) for row in cells(weeks)], cells(figures))


def read_calendar(output, needs):
    heading, weeks, changes_title, *changes, _, figures = output.split("\n\n")
    rows, changed = cells(weeks), [row for table in changes for row in cells(table)]
    assert changes_title == ("Changes from the cycle:" if changed else "No changes from the cycle.")
    return Calendar(heading, [row[0] for row in rows], [read_week(row, needs) for row in rows],
                    changed, cells(figures))


def title(shift, hard):
    return f"S{shift}*" if shift < hard else f"S{shift}"


def scopes(shares, hard):
    """Returns the title of each row of figures for one person's shares, and its shifts."""
    own = [at for at, share in enumerate(shares) if share]
    rows = [(title(at, hard), [at]) for at in own]
    if sum(at < hard for at in own) > 1:
        rows.append(("(hard shifts)", range(hard)))
    if len(own) != 1:
        rows.append(("(all shifts)", range(len(shares))))
    return rows


def audit_figures(printed, shares, hard, extras=None):
    """Counts the printed weeks again. A calendar has `extras`, by person and shift."""
    expected = []
    for person, own in enumerate(shares):
        for scope, shifts in scopes(own, hard):
            share = sum(own[shift] for shift in shifts)
            worked = [week.get(person) in shifts for week in printed.weeks]
            leads = [0, *itertools.accumulate(turn - share for turn in worked)]
            row = [f"P{person}", scope, *map(str, (share, sum(worked), max(leads), -min(leads)))]
            if extras is not None:
                extra = sum(extras[person, shift] for shift in shifts)
                row.append(f"{extra:+}" if extra else "0")
            expected.append(row)
    assert printed.figures == expected
