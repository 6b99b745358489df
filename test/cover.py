#!/usr/bin/env python3
"""Audits the built program's calendars against the rules of cover, by trying every roster."""
import itertools
import random
import re
from collections import Counter
from datetime import date, timedelta
from types import SimpleNamespace

from printout import audit_figures, read_calendar, read_cycle, title
from tables import calendar_options, deal, run

seen = Counter()  # how often each kind of case came up


def crew(week, shift):
    return {person for person, given in week.items() if given == shift}


def new_team(rng, people, needs, length):
    team = SimpleNamespace(needs=needs, hard=rng.randint(0, len(needs)))
    team.shares = deal(rng, people, needs, length)
    team.heading, team.cycle, _ = read_cycle(run(needs, team.hard, team.shares).stdout, needs)
    return team


def fullest(team, away):
    """Returns every roster that fills as many places as possible."""
    found = [{}]
    for person, own in enumerate(team.shares):
        found += [{**week, person: shift} for week in found for shift, share in enumerate(own)
                  if share and person not in away and len(crew(week, shift)) < team.needs[shift]]
    most = max(map(len, found))
    return [week for week in found if len(week) == most]


def usable_names(team, usual, away, names):
    """Returns each stand-in who could take the shift that they're named for, and that shift."""
    asked = [(p, usual[person]) for person, p in names.items() if person in usual]
    usable = [(p, shift) for p, shift in asked
              if p not in away and team.shares[p][shift] and usual.get(p) != shift]
    seen["name unusable"] += usable != asked
    seen["named twice"] += len(dict(usable)) < len(set(usable))
    return usable


def best_covers(team, at, previous, extras, away, names):
    usual, following = (team.cycle[week % len(team.cycle)] for week in (at, at + 1))
    tired = {p for week in (previous, following) for p, shift in week.items() if shift < team.hard}
    usable = usable_names(team, usual, away, names)

    def score(week):
        stand_ins = [(p, shift) for p, shift in week.items() if usual.get(p) != shift]
        kept = [usable.index(pair) for pair in week.items() if pair in usable]
        return (-len(kept), sum(kept),
                len(stand_ins), sum(shift < team.hard and p in tired for p, shift in stand_ins),
                sum(extras[pair] for pair in stand_ins), sum(p for p, _ in stand_ins))

    ranked = sorted(fullest(team, away), key=score)
    seen["name kept"] += score(ranked[0])[0] < 0
    seen["name gave way"] += -score(ranked[0])[0] < len(dict(usable))
    return [week for week in ranked if score(week) == score(ranked[0])]


def worn_out(team, earlier):
    """Returns those who worked a hard shift in each of the last two weeks."""
    turns = Counter(p for week in earlier[-2:] for p, shift in week.items() if shift < team.hard)
    return {p for p in turns if turns[p] == 2}


def paid_back(team, week, usual, extras, away, names, worn):
    week, agreed = dict(week), {(p, usual.get(person)) for person, p in names.items()}
    for shift in range(len(team.needs)):
        for giver in sorted(crew(week, shift)):
            owed = [(extras[p, shift], p) for p in range(len(team.shares))
                    if extras[p, shift] < 0 and p not in away and p not in week]
            if usual.get(giver) == shift and extras[giver, shift] > 0 and owed:
                if (giver, shift) in agreed:
                    seen["left on"] += 1
                    continue
                rested = [(extra, p) for extra, p in owed if shift >= team.hard or p not in worn]
                if min(owed) not in rested:
                    seen["next in line" if rested else "stayed owed"] += 1
                if rested:
                    week[min(rested)[1]] = week.pop(giver)
                    seen["paid back"] += 1
    return week


def run_calendar(team, days, spells):
    away = "".join(f"p{person}, {first}, {last}" + ("\n" if p is None else f", p{p}\n")
                   for person, first, last, p in spells)
    return run(team.needs, team.hard, team.shares, calendar_options(days[0], len(days), away))


def touches(day, first, last):
    return (first - day).days < 7 and day <= last


def rows_in(day, spells):
    """Returns the person and the stand-in of each row that touches the week."""
    return [(person, p) for person, first, last, p in spells if touches(day, first, last)]


def away_in(day, spells):
    return {person for person, _ in rows_in(day, spells)}


def names_in(day, spells):
    names = {}
    for person, stand_in in rows_in(day, spells):
        if stand_in is not None:
            names.setdefault(person, stand_in)
    return names


def refusals(team, days, spells):
    for day in days:
        ways = fullest(team, away_in(day, spells))
        short = [f"S{shift}" for shift, need in enumerate(team.needs)
                 if any(len(crew(week, shift)) < need for week in ways)]
        if short:
            yield f"rota: the week of {day} has too few people for {', '.join(short)}\n"


def why_not_kept(team, week, usual, away, names, person, p):
    """Returns the wording for a name that isn't kept, with {p} for it and {other} for another."""
    shift = usual[person]
    if names[person] != p:
        anyway = ", though {p} is on that shift anyway" if week.get(p) == shift else ""
        return "an earlier row names {other}" + anyway, names[person]
    if p in away:
        return "{p} is away too", None
    if not team.shares[p][shift]:
        return "{p} has no share of that shift", None
    if usual.get(p) == shift:
        return "the cycle already has {p} on that shift", None
    for other, named in names.items():
        if named == p and other in usual and usual[other] == week.get(p) != usual.get(p):
            return None if other == person else ("{p} is taking {other}'s place", other)
    assert week[p] != shift
    return "{p} is needed on another shift", None


def notes(team, days, spells, weeks):
    usuals = list(itertools.islice(itertools.cycle(team.cycle), len(days)))
    aways, names = ([find(day, spells) for day in days] for find in (away_in, names_in))
    found = {}
    for person, first, last, p in spells:
        own = [at for at, day in enumerate(days) if p is not None and touches(day, first, last)]
        whys = {at: why_not_kept(team, weeks[at], usuals[at], aways[at], names[at], person, p)
                for at in own if person in usuals[at]}
        whys = whys or {at: ("the cycle gives {other} no shift then", person) for at in own[:1]}
        for at, why in whys.items():
            if why:
                seen[why[0]] += 1
                seen["noted already"] += (at, person, p) in found
                found.setdefault((at, person, p), why[0].format(p=f"P{p}", other=f"P{why[1]}"))
    return [f"rota: note: in the week of {days[at]}, P{p} isn't standing in for P{person}: {why}"
            for (at, person, p), why in sorted(found.items(), key=lambda note: note[0][0])]


def audit_notes(team, days, spells, weeks, stderr):
    # With no note, a stand-in is taken to have the place, so they have it, and have only that one.
    noted = set(re.findall(r"of (\S+), P(\d+) isn't standing in for P(\d+):", stderr))
    for day, week, usual in zip(days, weeks, itertools.cycle(team.cycle)):
        trusted = {(person, p) for person, p in rows_in(day, spells) if p is not None
                   and person in usual and (str(day), str(p), str(person)) not in noted}
        assert all(week.get(p) == usual[person] != usual.get(p) for person, p in trusted), day
        assert len({p for _, p in trusted}) == len(trusted), day
    assert stderr.splitlines() == notes(team, days, spells, weeks), stderr


def audit_printout(team, days, spells, output, tries_every_roster):
    printed = read_calendar(output, team.needs)
    assert printed.heading == team.heading
    assert printed.days == list(map(str, days))
    weeks, extras, changed = printed.weeks, Counter(), []
    for at, (day, week, usual) in enumerate(zip(days, weeks, itertools.cycle(team.cycle))):
        away = away_in(day, spells)
        assert all(team.shares[p][shift] and p not in away for p, shift in week.items())
        worn = worn_out(team, weeks[:at])
        if not away & usual.keys():  # There's nothing to cover, so any change is paying back.
            assert all(usual.get(p) == week[p] for p in worn & week.keys() if week[p] < team.hard)
        if tries_every_roster:
            previous = weeks[at - 1] if at else {}
            names = names_in(day, spells)
            covers = best_covers(team, at, previous, extras, away, names)
            paid = [paid_back(team, cover, usual, extras, away, names, worn) for cover in covers]
            assert week in paid, day
            seen["moved"] += any(usual.get(p, shift) != shift for p, shift in covers[0].items())
        extras.update(week.items())
        extras.subtract(usual.items())
        for shift in range(len(team.needs)):
            was, now = crew(usual, shift), crew(week, shift)
            names = [" + ".join(f"P{p}" for p in sorted(some)) for some in (was - now, now - was)]
            changed += [[str(day), title(shift, team.hard), *names]] if was != now else []
    assert printed.changes == changed
    audit_figures(printed, team.shares, team.hard, extras)
    return weeks


def draw(rng, team, weeks, rows):
    """Returns the first day of each week, and some time away in and around them."""
    start = date(2027, 1, 1) + timedelta(rng.randrange(800))
    firsts = [start + timedelta(rng.randint(-20, 7 * weeks + 10)) for _ in range(rows)]
    spells = [(rng.randrange(len(team.shares)), first, first + timedelta(rng.randrange(20)), None)
              for first in firsts]
    return [start + timedelta(7 * week) for week in range(weeks)], spells


def with_names(rng, team, spells):
    """Names someone else in most rows, whether or not they could stand in."""
    choices = [None, *range(len(team.shares))]
    return [(person, first, last, rng.choice([p for p in choices if p != person]))
            for person, first, last, _ in spells]


def clashes(rng, team, days):
    """Has as many away together as a week can spare, who name two others between them."""
    for day in days:
        people = rng.sample(range(len(team.shares)), len(team.shares))
        away = people[2:][:len(people) - sum(team.needs)]
        if len(fullest(team, away)[0]) == sum(team.needs):
            yield from ((person, day, day, rng.choice(people[:2])) for person in away)


def audit(rng, team, days, spells):
    done = run_calendar(team, days, spells)
    lines = "".join(refusals(team, days, spells))
    seen["refused" if lines else "filled"] += 1
    assert done.returncode == int(bool(lines)), done.stderr
    if lines:
        assert (done.stdout, done.stderr) == ("", lines), done.stderr
        return audit(rng, team, days, spells[1:])  # This ends with a calendar that's barely filled.
    weeks = audit_printout(team, days, spells, done.stdout, tries_every_roster=True)
    audit_notes(team, days, spells, weeks, done.stderr)

    # Neither later time away nor the calendar's length changes an earlier week.
    kept = rng.randint(1, len(days))
    sooner = [spell for spell in spells if spell[1] < days[kept - 1] + timedelta(7)]
    output = run_calendar(team, days[:kept], sooner).stdout
    assert read_calendar(output, team.needs).weeks == weeks[:kept]


def main():
    rng = random.Random(1)
    for _ in range(150):
        needs = [rng.choice([0, 1, 1, 1, 2]) for _ in range(rng.randint(1, 4))]
        people = max(sum(needs), min(7, sum(needs) + rng.randint(1, 4)))
        team = new_team(rng, people, needs, rng.randint(1, 12))
        audit(rng, team, *draw(rng, team, rng.randint(1, 20), rng.randint(0, 16)))
    assert all(seen[kind] >= 30 for kind in ["filled", "refused", "moved", "paid back"]), seen

    # The longest calendar, for a large team.
    team = new_team(rng, 200, [3] * 21, 120)
    days, spells = draw(rng, team, 520, 3_000)
    for rows in (spells, with_names(rng, team, spells)):
        done = run_calendar(team, days, rows)
        assert done.returncode == 0, done.stderr
        weeks = audit_printout(team, days, rows, done.stdout, tries_every_roster=False)
        audit_notes(team, days, rows, weeks, done.stderr)

    # Small teams again, now with named stand-ins.
    for _ in range(130):
        needs = [rng.choice([1, 1, 1, 2]) for _ in range(rng.randint(2, 3))]
        team = new_team(rng, min(7, sum(needs) + rng.randint(2, 3)), needs, rng.randint(2, 12))
        days, spells = draw(rng, team, rng.randint(6, 12), rng.randint(4, 12))
        audit(rng, team, days, with_names(rng, team, spells))
        audit(rng, team, days, list(clashes(rng, team, days)))
    kinds = ["name kept", "name unusable", "named twice", "name gave way"]
    kinds += [kind for kind in seen if "{" in kind and "anyway" not in kind]  # reasons in notes
    assert len(kinds) == 11 and all(seen[kind] >= 30 for kind in kinds), seen


if __name__ == "__main__":
    main()
