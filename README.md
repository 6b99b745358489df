# rota

This command is for whoever coordinates a team of volunteers, such as a helpline's. The volunteers
agree on shares of the weekly shifts, such as a third of the Friday nights. The command turns those
shares into the shortest cycle of weekly rosters that honors them all, and spreads out each person's
hard shifts. It can also put the cycle on a calendar, and find cover for time away.

## Making a rota

Write the shares as a CSV table, with a column for each shift and a row for each person. This one is
in examples/helpline.csv:

    name,  Friday night, Saturday night, Sunday
    needs, 1,            1,              2
    hard,  yes,          yes,            no
    Ann,   1/3,          ,               1/2
    Ben,   1/3,          1/6,            1/3
    Cat,   1/6,          1/3,            1/6
    Dev,   ,             1/3,            1/2
    Eve,   1/6,          1/6,            1/2

From the top of the project, build the command and give it the table. If you name no file, it reads
standard input.

    stet build
    tmp/main examples/helpline.csv

It prints the cycle, and how far ahead of their share or behind it each person ever gets:

    The shortest cycle is 6 weeks. Hard shifts are marked *.

    Week  Friday night*  Saturday night*  Sunday
       1  Ben            Dev              Ann + Eve
       2  Eve            Cat              Ben + Dev
       3  Ann            Ben              Cat + Eve
       4  Cat            Dev              Ann + Ben
       5  Ben            Eve              Ann + Dev
       6  Ann            Cat              Dev + Eve

    How far ahead of or behind their share each person ever gets, in shifts,
    counting from week 1 to the end of any week:

    Person  Shift            Share  Turns  Ahead  Behind
    Ann     Friday night*      1/3      2      0     2/3
    Ann     Sunday             1/2      3    1/2     1/2
    Ann     (all shifts)       5/6      5    1/6     2/3
    Ben     Friday night*      1/3      2    2/3     1/3
    Ben     Saturday night*    1/6      1    1/2     1/3
    Ben     Sunday             1/3      2    2/3     1/3
    Ben     (hard shifts)      1/2      3    1/2       0
    Ben     (all shifts)       5/6      5    5/6       0
    Cat     Friday night*      1/6      1    1/3     1/2
    Cat     Saturday night*    1/3      2    1/3     2/3
    Cat     Sunday             1/6      1    1/2     1/3
    Cat     (hard shifts)      1/2      3      0     1/2
    Cat     (all shifts)       2/3      4    1/3     2/3
    Dev     Saturday night*    1/3      2    2/3       0
    Dev     Sunday             1/2      3      0       1
    Dev     (all shifts)       5/6      5    1/3     1/2
    Eve     Friday night*      1/6      1    2/3     1/6
    Eve     Saturday night*    1/6      1    1/6     2/3
    Eve     Sunday             1/2      3    1/2     1/2
    Eve     (hard shifts)      1/3      2    1/3     1/3
    Eve     (all shifts)       5/6      5    1/2     1/3

Ann's share comes to a third of a Friday night each week. After week 2 she has worked none, so she's
2/3 of a shift behind. Everyone is level at the end of the cycle, which then starts again.

### Writing the table

- `needs` is how many people the shift needs each week. `hard` marks the unpopular shifts, and can
  be left out.
- A share is a fraction of the weeks, so 1/3 is one week in three. It can also be 1, 0 or blank. In
  a spreadsheet, format the cells as text first, or 1/3 may become a date.
- A shift's shares have to add up to its need, and a person's to at most 1.
- Put a name that has a comma in it in quotes, as in `"Li, Ann"`.
- A person or a shift can only be listed once. Case, extra space and the kind of apostrophe or dash
  make no difference, so O'Neil and O’Neil are one person. Other spellings, such as ONeil, count as
  different people, who could be put on in the same week. So do
  [some Turkish and Greek names in capitals](#known-limits). Names are printed as typed.
- A name can't look like one of the printout's marks. A shift can't end in `*`, or be called
  `(hard shifts)` or `(all shifts)`. A person can't be called just a dash, or have `+` as a word by
  itself. `Ann & Ben`, `Jo+` and a shift `5* desk` are fine.

A name with a right-to-left letter, as in Hebrew or Arabic, is printed with an invisible
left-to-right mark (U+200E) on each side, so that it's displayed in its own column. That mark counts
for nothing in a cell, so a name can be copied from the printout. Other marks of direction are
refused.

### Refusals and exit codes

Shares that can't add up are refused:

    $ printf ',Fri,Sun\nneeds,1,1\nAnn,2/3,1/2\nBen,1/3,1/3\n' | tmp/main
    rota: Sun needs 1 person, so its shares must add up to 1, not 5/6
    rota: Ann's shares add up to 7/6, which is more than one shift a week

So are shares that add up but need a cycle of over 100,000 weeks, which fractions down to twelfths
never do:

    $ printf ',Fri\nneeds,1\nAnn,1/100001\nBen,100000/100001\n' | tmp/main
    rota: Ann's share of Fri takes the cycle past 100,000 weeks: use simpler fractions

The command exits with 1 if the table is refused, 2 for a wrong option or a file that can't be read,
and 3 if the output can't be written. If its reader goes away, as `head` does, it exits quietly with
141.

### Time and memory

A rota of 30 people over 60 weeks takes a second or two. The whole cycle is held in memory, and
over the full 100,000 weeks, 8 people took 4 s and 50 MB, and 30 people took 40 s and 270 MB.
A refusal takes no noticeable time, unless thousands of people have different fractions in the
billions: adding up 10,000 of those took half a second, and 30,000 took 4 s.

## Making a calendar

This command puts the same cycle on five dated weeks, and covers the time away in examples/away.csv:

    tmp/main examples/helpline.csv --from 2027-01-04 --weeks 5 --away examples/away.csv

It prints this, where each `...` stands for lines that are left out:

    The shortest cycle is 6 weeks. Hard shifts are marked *.

    Week of     Friday night*  Saturday night*  Sunday
    2027-01-04  Cat            Dev              Ann + Eve
    2027-01-11  Eve            Ben              Ann + Dev
    2027-01-18  Ann            Ben              Dev + Eve
    2027-01-25  Cat            Dev              Ann + Ben
    2027-02-01  Ben            Eve              Cat + Dev

    Changes from the cycle:

    Week of     Shift            Off  On
    2027-01-04  Friday night*    Ben  Cat
    2027-01-11  Saturday night*  Cat  Ben
    2027-01-11  Sunday           Ben  Ann
    2027-01-18  Sunday           Cat  Dev
    2027-02-01  Sunday           Ann  Cat

    ...
    Person  Shift            Share  Turns  Ahead  Behind  Extra
    ...
    Ben     Friday night*      1/3      1      0     4/3     -1
    Ben     Saturday night*    1/6      2    3/2     1/6     +1
    ...

The figures are measured over the calendar, and `Extra` is the extra at its end, so Ben still owes a
Friday night.

### Dates and time away

`--from` and `--weeks` go together, and print 1 to 520 dated weeks of the cycle, repeated as needed.
Week 1 starts on that date, whatever its weekday. Every calendar starts at week 1 of the cycle with
nobody owed anything, so to carry one on, keep its table, `--from` and time away as they are, and
raise `--weeks`.

No option can be given twice, so keep all the time away in one file.

`--away` can be left out. Its file has no heading, and uses the table's separator. A row has a name,
a first day and perhaps a last day, and that person is away for each week with any of those days.
A fourth cell can [name their stand-in](#naming-a-stand-in).

    Ben, 2027-01-04, 2027-01-06
    Cat, 2027-01-16, 2027-01-19

### Cover and paying back

Weeks are settled in order. A person's *extra* of a shift is their turns of it in earlier weeks,
less those that the cycle gave them. Whoever is away comes off, and the week is filled again from
those who have a share of each shift, moving people between shifts if need be. After any named
stand-ins, the choice goes by:

1. the fewest stand-ins, who are people on a shift that the cycle didn't give them that week
2. the fewest stand-ins on a hard shift who worked one the week before, or have one in the cycle's
   next week
3. the lowest total of the stand-ins' extras of the shifts that they take
4. the lowest total of their positions in the table

Then cover is paid back, going through the shifts and their people in table order. Someone who isn't
a stand-in, and whose extra of their shift is above 0, hands it to whoever is free and has the
lowest extra of it below 0. A tie goes to the first in the table. Nobody is paid back on a hard
shift if they worked a hard shift, of any kind, in each of the calendar's previous two weeks. It
goes to the next person who's owed it, or else isn't handed over, and the turn stays owed.

Paying back can still give someone hard shifts two weeks running. Three hard weeks running can still
happen too, when the third is their own turn in the cycle, or is cover.

### Naming a stand-in

Someone who has arranged their own cover puts that person's name in the fourth cell:

    Ann, 2027-01-11, 2027-01-24, Ben
    Cat, 2027-02-01, , Dev

In each week that the row touches, the named person takes whatever shift the cycle gives the one
who's away. If they had another shift, that one is covered in turn. Their turn is counted and paid
back like any other cover. If several rows name a stand-in for one person in a week, only the first
counts. A row with no name cancels nothing.

A stand-in who isn't in the table, someone named as their own stand-in, or a fifth cell makes a bad
row, even outside the calendar.

A name is passed over, and cover is chosen as usual, in a week when:
- the stand-in is away too, has no share of the shift, or is already on that shift in the cycle
- the week couldn't be filled with them there
- it clashes with other names, as when two people name one stand-in. As many names as possible are
  kept, and earlier rows win a tie.

A stand-in whom the cycle already has on that shift has still agreed to work it, so paying back
doesn't take them off it that week.

A name that isn't kept gets a note on standard error, and the exit code is still 0. Look in the
changes to see who covers instead.

    rota: note: in the week of 2027-01-04, Dev isn't standing in for Ben: Dev has no share of that shift

A row gets one for each week in which the cycle gives the one who's away a shift, and the name is
passed over, or an earlier row names someone else. A name does nothing for a turn that only came
from cover or paying back. So if the cycle gives them no shift in any of the row's weeks in the
calendar, the first of those gets a note. Notes go by week, and then by the file's order, with at
most one for a pair of people in a week. A refusal gets none, and nor does a row outside the
calendar.

### Refused calendars, and running time

A calendar is refused, with exit code 1, for the table's faults, then for the away file's first bad
row, and then for each week that can't be filled. That line names every shift that could be the one
left short:

    rota: the week of 2027-01-11 has too few people for Fri, Sat

The whole cycle is worked out first, however short the calendar. Over 520 weeks, cover added little
to that for 200 people with 10,000 spells away, and 20 s for 1,000 people with 50,000.

## Known limits

- Some Turkish and Greek names in capitals count as other people, such as Yıldız and YILDIZ, or Νίκος
  and ΝΙΚΟΣ. Write such a name in the same way everywhere.
- Any edit of the table, even adding someone with no shares, can rewrite a calendar's past weeks.
- Some cover is never paid back. In the calendar above, Ben still owes his Friday after 520 weeks.
- The table of spread below is true only of its test's tables. The six people in examples/uneven.csv
  get hard shifts two weeks running when nobody has to. On one cycle of 27,720 weeks, 12 hard shifts
  in 100 came two weeks running.
- Names in notes and refusals get no left-to-right marks. Laid out by Unicode's rules, a note's two
  right-to-left names can change places round its colon.
- A name made only of Arabic digits gets no marks, so two of them, such as shifts called ١ and ٢, can
  be displayed in each other's columns.

## What is proved

The rules below are proved for any shares and any time away, in every run that finishes. The proofs
begin once the files have been read, and stop before the answers are printed. `stet prove` checks
them.

These hold of the cycle:
- Everyone works exactly their share of each shift, and every week, every shift has exactly the
  people that it needs. Nobody works twice in a week, because a roster has room for only one duty
  for each row of the table.
- No rota that honors the shares is shorter.
- Shares that add up are refused only if they need a cycle of over 100,000 weeks. Those always are,
  before any week is worked out, and the first share that makes it so is blamed.
- Shares that don't add up are refused for that, however long their cycle would be, and it's only
  said if no rota of any length could honor them. The refusal has one line for each shift whose
  shares miss its need, and one for each person whose shares come to more than one shift a week.
  Each line begins with that name, and there are no others.
- Breaking the shares into weeks can't reach a dead end, and spreading the weeks can't break a rule.
  The rota is also checked before it's printed, and that check is proved to pass.
- Every share above 0 has a row of figures. In each row, the turns are what the person's agreed
  shares come to. Counting their weeks in the rota against those shares, they never get further
  ahead or behind than the row says, they reach both figures, and they end the cycle level.

These hold of a calendar:
- Every shift has exactly the people that it needs. Nobody works twice in a week, on a shift that
  they have no share of, or in a week that includes a day of their time away.
- A week is refused if no such roster exists, and only then.
- Time away, with or without a named stand-in, never changes an earlier week. With nobody away, the
  calendar is the cycle.
- If several rows name a stand-in for one person in a week, the first is the one that counts.
- Named stand-ins get their shifts in a week when everyone who's away has named a different person.
  Each of those has to have a share of the shift, not be away, and have that week off in the cycle,
  and not just in the calendar.
- If someone is away from their shift in the cycle and a name of theirs gets no note that week, then
  that stand-in is on the shift, wouldn't have been by the cycle, and has a note for anyone else
  who's away from a shift and named them.
- Every turn counts toward a person's extra, a named stand-in's too.
- Paying back only takes someone off a shift that the cycle gave them, so it never undoes cover. Nor
  does it take anyone off a shift that they're named for, by a name that counts.
- Paying back never gives anyone a hard shift straight after two hard weeks.
- A calendar's turns, and its figures for ahead and behind, are true of its weeks in the same way as
  the cycle's, though they needn't end level.

Three steps are also proved not to panic. They are breaking the shares into weeks, mending a week
that's wrongly proposed, and choosing who swaps weeks in the search for a good spread. The last two
are proved to end as well. The first proof leaves out the graph library's flow, which proposes each
week, and a table with about a billion cells.

## What is only tested

`stet test --scripts` runs all the tests. Most of the scripts in test/ need Python.

- **Reading the input** is only tested. That covers the options, the table and the away file, passing
  them to the proved code, spotting one person in two rows, and refusing names that look like the
  printout's marks. One test writes random agreements in random layouts, and reads them back.
- **Printing the answers** is only tested. That covers the rota, the calendar and its changes, the
  figures and their `Extra` column, which rows of totals a person gets, a refusal's lines and the
  totals in them, and when a long cycle gets a note. test/audit.py checks the printout against the
  rules with arithmetic of its own. test/direction.py checks which names get left-to-right marks, for
  every printable character that Python knows, and that the columns don't move.
- **The choices in a calendar** are only tested. test/cover.py and test/long_spells.py check these in
  random calendars, against a model that tries every roster:
  - which roster is chosen as cover, and which shifts a refused week names
  - which names are kept or passed over, in any week but the kind that's proved above
  - that cover is paid back, a named stand-in's too, and to whom, including the next person in line
    when the first has had two hard weeks
  - that a name which is kept gets no note, the notes' reasons and order, and the note for a row
    with no shift
- **That a run finishes** without a panic is only tested, apart from the three steps above. Indexes
  and arithmetic that aren't proved safe are checked as they run. A very large team over a long cycle
  can run out of memory.
- **The spread** is only tested. A search spaces each person's hard shifts evenly and avoids two
  weeks running, even where the cycle starts again. It gives less weight to spacing the other shifts.
  It may miss the best order, and some shares leave no way to space everyone evenly. The search has
  less time for each week of a longer cycle, and no test limits how uneven those get.

test/spread.py measures the spread for some tables that do have a perfectly even rota, and holds it
to these limits. Other tables of the same sizes [can do worse](#known-limits).

| Team | Hard shifts two weeks running | A gap is off the even one by | People with even gaps |
|-|-|-|-|
| 8 people, 12 weeks | none | nothing | all |
| 40 people, 24 weeks | none | at most 2 weeks | at least two thirds |
| 200 people, 120 weeks | at most 1 in 100 | at most 4 weeks | no limit |

## Finding your way in the code

src/main.stet has the steps in order. job.stet checks the input, which sheet.stet and away_file.stet
read. rota.stet makes the cycle, and calendar.stet settles each dated week by cover.stet and
payback.stet. The rules for a named stand-in are in named.stet, and report.stet has the wording of
the printout. The tests of the whole command are in src/end_to_end/, by subject.
