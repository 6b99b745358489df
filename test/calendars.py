"""Runs the built program for a calendar, and audits it against the rules and against model.py.

`days` has the first day of each week, and `spells` has the rows of the away file.
"""
import re
from datetime import timedelta

import model
from model import Case, Team
from printout import audit_figures, read_calendar, read_cycle, title
from tables import calendar_options, deal, run


def new_team(rng, people, needs, length):
    """Returns a random team, with the cycle that the program gives it."""
    hard = rng.randint(0, len(needs))
    shares = deal(rng, people, needs, length)
    printed = read_cycle(run(needs, hard, shares).stdout, needs)
    return Team(needs, hard, shares, printed.heading, printed.weeks)


def with_names(rng, team, spells):
    """Names someone else in most rows, whether or not they could stand in."""
    choices = [None, *range(len(team.shares))]
    return [spell._replace(stand_in=rng.choice([p for p in choices if p != spell.person]))
            for spell in spells]


def run_calendar(team, days, spells):
    away = "".join(f"p{person}, {first}, {last}" + ("\n" if p is None else f", p{p}\n")
                   for person, first, last, p in spells)
    return run(team.needs, team.hard, team.shares, calendar_options(days[0], len(days), away))


def audit_who_works(team, days, spells, weeks):
    """Nobody works while away or without a share, or is paid back with a third hard week."""
    for at, (day, week) in enumerate(zip(days, weeks)):
        away, usual = model.away_in(day, spells), model.usual_week(team, at)
        assert all(team.shares[p][shift] and p not in away for p, shift in week.items()), day
        if not away & usual.keys():  # There's nothing to cover, so any change is paying back.
            worn = model.worn_out(team, weeks[:at]) & week.keys()
            assert all(usual.get(p) == week[p] for p in worn if week[p] < team.hard), day


def audit_changes(team, days, printed):
    def listed(people):
        return " + ".join(f"P{person}" for person in sorted(people))

    assert printed.changes == [[str(days[at]), title(shift, team.hard), listed(off), listed(on)]
                               for at, shift, off, on in model.changes(team, printed.weeks)]


def audit_unnoted_names(team, days, spells, weeks, stderr):
    """With no note, a stand-in is taken to have the place, so they have it, and only that one."""
    noted = set(re.findall(r"of (\S+), P(\d+) isn't standing in for P(\d+):", stderr))
    for at, (day, week) in enumerate(zip(days, weeks)):
        usual = model.usual_week(team, at)
        trusted = {(person, p) for person, p in model.pairs_in(day, spells)
                   if person in usual and (str(day), str(p), str(person)) not in noted}
        assert all(week.get(p) == usual[person] != usual.get(p) for person, p in trusted), day
        assert len({p for _, p in trusted}) == len(trusted), day


def audit_output(team, days, spells, done):
    """Checks all that doesn't take trying every roster, so it suits any team. Returns the weeks."""
    assert done.returncode == 0, done.stderr
    printed = read_calendar(done.stdout, team.needs)
    assert (printed.heading, printed.days) == (team.heading, list(map(str, days)))
    audit_who_works(team, days, spells, printed.weeks)
    audit_changes(team, days, printed)
    audit_figures(printed, team.shares, team.hard, model.extras_after(team, printed.weeks))
    audit_unnoted_names(team, days, spells, printed.weeks, done.stderr)
    assert done.stderr.splitlines() == model.notes(team, days, spells, printed.weeks), done.stderr
    return printed.weeks


def audit_choices(team, days, spells, weeks):
    for at, (day, week) in enumerate(zip(days, weeks)):
        away, names = model.away_in(day, spells), model.names_in(day, spells)
        assert week in model.next_weeks(team, weeks[:at], away, names), day


def audit_first_weeks(team, days, spells, weeks, count):
    """Neither later time away nor the calendar's length changes the first `count` weeks."""
    sooner = [spell for spell in spells if spell.first < days[count - 1] + timedelta(7)]
    output = run_calendar(team, days[:count], sooner).stdout
    assert read_calendar(output, team.needs).weeks == weeks[:count]


def audit(rng, team, days, spells):
    """Checks everything, for a small team."""
    done = run_calendar(team, days, spells)
    refusals = "".join(model.refusals(team, days, spells))
    model.seen[Case.REFUSED if refusals else Case.FILLED] += 1
    if refusals:
        assert (done.returncode, done.stdout, done.stderr) == (1, "", refusals), done.stderr
        return audit(rng, team, days, spells[1:])  # This ends with a calendar that's barely filled.
    weeks = audit_output(team, days, spells, done)
    audit_choices(team, days, spells, weeks)
    audit_first_weeks(team, days, spells, weeks, rng.randint(1, len(days)))


def assert_came_up(*kinds):
    """Each is a Case or a Reason, which the audits so far have to have met at least 30 times."""
    rare = {kind: model.seen[kind] for kind in kinds if model.seen[kind] < 30}
    assert not rare, rare
