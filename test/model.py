"""A slow model of the calendar, which tries every roster. It's written from README.md and NOTES.md.

A week is a map from those who work to their shifts. `usual` is the cycle's week, `away` is the set
of those who are away, and `names` maps some of them to the stand-in who counts.
"""
import itertools
from collections import Counter, namedtuple
from enum import Enum, auto

Team = namedtuple("Team", "needs hard shares heading cycle")  # The first `hard` shifts are hard.
Spell = namedtuple("Spell", "person first last stand_in", defaults=[None])  # a row of time away


class Case(Enum):
    """What a script's random calendars should include, for its audit to mean much."""
    FILLED = auto()
    REFUSED = auto()
    MOVED_BETWEEN_SHIFTS = auto()
    PAID_BACK = auto()
    NAMED_LEFT_ON = auto()
    NEXT_IN_LINE = auto()
    STAYED_OWED = auto()
    NAME_KEPT = auto()
    NAME_UNUSABLE = auto()
    NAMED_TWICE = auto()
    NAME_GAVE_WAY = auto()
    NOTED_ALREADY = auto()


class Reason(Enum):
    """Why a name isn't kept, with the words of its note."""
    NO_SHIFT = "the cycle gives {other} no shift then"
    EARLIER_ROW = "an earlier row names {other}"
    ON_ANYWAY = "an earlier row names {other}, though {stand_in} is on that shift anyway"
    AWAY_TOO = "{stand_in} is away too"
    NO_SHARE = "{stand_in} has no share of that shift"
    ALREADY_ON = "the cycle already has {stand_in} on that shift"
    TAKING_OTHER = "{stand_in} is taking {other}'s place"
    NEEDED_ELSEWHERE = "{stand_in} is needed on another shift"


seen = Counter()  # how often each Case and each Reason came up


def crew(week, shift):
    return {person for person, given in week.items() if given == shift}


def usual_week(team, at):
    return team.cycle[at % len(team.cycle)]


def touches(day, spell):
    """Whether the spell has a day in the week that starts on `day`."""
    return (spell.first - day).days < 7 and day <= spell.last


def away_in(day, spells):
    return {spell.person for spell in spells if touches(day, spell)}


def pairs_in(day, spells):
    """Returns the person and the stand-in of each row that names one for the week."""
    return [(spell.person, spell.stand_in) for spell in spells
            if spell.stand_in is not None and touches(day, spell)]


def names_in(day, spells):
    names = {}
    for person, stand_in in pairs_in(day, spells):
        names.setdefault(person, stand_in)
    return names


def fullest(team, away):
    """Returns every roster that fills as many places as possible."""
    found = [{}]
    for person, own in enumerate(team.shares):
        found += [{**week, person: shift} for week in found for shift, share in enumerate(own)
                  if share and person not in away and len(crew(week, shift)) < team.needs[shift]]
    most = max(map(len, found))
    return [week for week in found if len(week) == most]


def refusals(team, days, spells):
    for day in days:
        ways = fullest(team, away_in(day, spells))
        short = [f"S{shift}" for shift, need in enumerate(team.needs)
                 if any(len(crew(week, shift)) < need for week in ways)]
        if short:
            yield f"rota: the week of {day} has too few people for {', '.join(short)}\n"


def extras_after(team, weeks):
    """Returns the turns in these weeks less those that the cycle gave, by person and shift."""
    extras = Counter()
    for week, usual in zip(weeks, itertools.cycle(team.cycle)):
        extras.update(week.items())
        extras.subtract(usual.items())
    return extras


def worn_out(team, earlier):
    """Returns those who worked a hard shift in each of the last two weeks."""
    turns = Counter(p for week in earlier[-2:] for p, shift in week.items() if shift < team.hard)
    return {p for p in turns if turns[p] == 2}


def usable_names(team, usual, away, names):
    """Returns each stand-in who could take the shift that they're named for, and that shift."""
    asked = [(p, usual[person]) for person, p in names.items() if person in usual]
    usable = [(p, shift) for p, shift in asked
              if p not in away and team.shares[p][shift] and usual.get(p) != shift]
    seen[Case.NAME_UNUSABLE] += usable != asked
    seen[Case.NAMED_TWICE] += len(dict(usable)) < len(set(usable))
    return usable


def best_covers(team, earlier, extras, away, names):
    usual, following = usual_week(team, len(earlier)), usual_week(team, len(earlier) + 1)
    tired = {p for week in (*earlier[-1:], following)
             for p, shift in week.items() if shift < team.hard}
    usable = usable_names(team, usual, away, names)

    def score(week):
        stand_ins = [(p, shift) for p, shift in week.items() if usual.get(p) != shift]
        kept = [usable.index(pair) for pair in week.items() if pair in usable]
        return (-len(kept), sum(kept),
                len(stand_ins), sum(shift < team.hard and p in tired for p, shift in stand_ins),
                sum(extras[pair] for pair in stand_ins), sum(p for p, _ in stand_ins))

    ranked = sorted(fullest(team, away), key=score)
    best = ranked[0]
    seen[Case.NAME_KEPT] += score(best)[0] < 0
    seen[Case.NAME_GAVE_WAY] += -score(best)[0] < len(dict(usable))
    seen[Case.MOVED_BETWEEN_SHIFTS] += any(usual.get(p, on) != on for p, on in best.items())
    return [week for week in ranked if score(week) == score(best)]


def paid_back(team, earlier, cover, extras, away, names):
    week, usual, worn = dict(cover), usual_week(team, len(earlier)), worn_out(team, earlier)
    agreed = {(p, usual.get(person)) for person, p in names.items()}
    for shift in range(len(team.needs)):
        for giver in sorted(crew(week, shift)):
            owed = [(extras[p, shift], p) for p in range(len(team.shares))
                    if extras[p, shift] < 0 and p not in away and p not in week]
            if usual.get(giver) == shift and extras[giver, shift] > 0 and owed:
                if (giver, shift) in agreed:
                    seen[Case.NAMED_LEFT_ON] += 1
                    continue
                rested = [(extra, p) for extra, p in owed if shift >= team.hard or p not in worn]
                if min(owed) not in rested:
                    seen[Case.NEXT_IN_LINE if rested else Case.STAYED_OWED] += 1
                if rested:
                    week[min(rested)[1]] = week.pop(giver)
                    seen[Case.PAID_BACK] += 1
    return week


def next_weeks(team, earlier, away, names):
    """Returns each roster that may follow the earlier weeks, since the rules can leave a tie."""
    extras = extras_after(team, earlier)
    return [paid_back(team, earlier, cover, extras, away, names)
            for cover in best_covers(team, earlier, extras, away, names)]


def changes(team, weeks):
    """Returns the week, the shift, who's off and who's on, wherever the cycle isn't followed."""
    for at, week in enumerate(weeks):
        for shift in range(len(team.needs)):
            was, now = crew(usual_week(team, at), shift), crew(week, shift)
            if was != now:
                yield at, shift, was - now, now - was


def why_not_kept(team, week, usual, away, names, spell):
    """Returns the Reason and any other person whom it mentions, or None if the name is kept."""
    person, stand_in, shift = spell.person, spell.stand_in, usual[spell.person]
    if names[person] != stand_in:
        is_on = week.get(stand_in) == shift
        return Reason.ON_ANYWAY if is_on else Reason.EARLIER_ROW, names[person]
    if stand_in in away:
        return Reason.AWAY_TOO, None
    if not team.shares[stand_in][shift]:
        return Reason.NO_SHARE, None
    if usual.get(stand_in) == shift:
        return Reason.ALREADY_ON, None
    for other, named in names.items():
        has_their_shift = other in usual and usual[other] == week.get(named) != usual.get(named)
        if named == stand_in and has_their_shift:
            return None if other == person else (Reason.TAKING_OTHER, other)
    assert week[stand_in] != shift
    return Reason.NEEDED_ELSEWHERE, None


def notes(team, days, spells, weeks):
    usuals = [usual_week(team, at) for at in range(len(days))]
    aways, names = ([find(day, spells) for day in days] for find in (away_in, names_in))
    found = {}
    for spell in spells:
        if spell.stand_in is None:
            continue
        own = [at for at, day in enumerate(days) if touches(day, spell)]
        whys = {at: why_not_kept(team, weeks[at], usuals[at], aways[at], names[at], spell)
                for at in own if spell.person in usuals[at]}
        whys = whys or {at: (Reason.NO_SHIFT, spell.person) for at in own[:1]}
        for at, why in whys.items():
            if why:
                (reason, other), key = why, (at, spell.person, spell.stand_in)
                seen[reason] += 1
                seen[Case.NOTED_ALREADY] += key in found
                words = reason.value.format(stand_in=f"P{spell.stand_in}", other=f"P{other}")
                found.setdefault(key, words)
    return [f"rota: note: in the week of {days[at]}, P{p} isn't standing in for P{person}: {why}"
            for (at, person, p), why in sorted(found.items(), key=lambda note: note[0][0])]
