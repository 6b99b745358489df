# rota

Turns agreed shares of shifts into the shortest cycle of weekly rosters, with each person's hard
shifts spread out. It prints the cycle, and how far ahead or behind each person ever gets.

    stet build
    tmp/main examples/helpline.csv

With no file, it reads standard input.

## The table

It's CSV, with a column for each shift and a row for each person.

    name,  Friday night, Saturday night, Sunday
    needs, 1,            1,              2
    hard,  yes,          yes,            no
    Ann,   1/3,          ,               1/2
    Ben,   1/3,          1/6,            1/3
    Cat,   1/6,          1/3,            1/6
    Dev,   ,             1/3,            1/2
    Eve,   1/6,          1/6,            1/2

- `needs` is how many people the shift needs each week. `hard` marks the unpopular shifts, and can
  be left out.
- A share is a fraction of the weeks, so 1/3 is one week in three. It can also be 1, 0 or blank. In
  a spreadsheet, format the cells as text first, or 1/3 may become a date.
- A shift's shares have to add up to its need, and a person's to at most 1.

## The printout

    The shortest cycle is 6 weeks. Hard shifts are marked *.

    Week  Friday night*  Saturday night*  Sunday
       1  Ben            Dev              Ann + Eve
       2  Eve            Cat              Ben + Dev
       3  Ann            Ben              Cat + Eve
       4  Cat            Dev              Ann + Ben
       5  Ben            Eve              Ann + Dev
       6  Ann            Cat              Dev + Eve

    How far ahead of or behind their share each person ever gets, in shifts,
    counting from week 1 to the end of any week:

    Person  Shift            Share  Turns  Ahead  Behind
    Ann     Friday night*      1/3      2      0     2/3
    Ann     Sunday             1/2      3    1/2     1/2
    Ann     (all shifts)       5/6      5    1/6     2/3
    Ben     Friday night*      1/3      2    2/3     1/3
    Ben     Saturday night*    1/6      1    1/2     1/3
    Ben     Sunday             1/3      2    2/3     1/3
    Ben     (hard shifts)      1/2      3    1/2       0
    Ben     (all shifts)       5/6      5    5/6       0
    ...

Ann's share comes to a third of a Friday night each week. After week 2 she has worked none, so she's
2/3 of a shift behind. Everyone is level at the end of the cycle, which then starts again.

Shares that can't add up are refused:

    $ printf ',Fri,Sun\nneeds,1,1\nAnn,2/3,1/2\nBen,1/3,1/3\n' | tmp/main
    rota: Sun needs 1 person, so its shares must add up to 1, not 5/6
    rota: Ann's shares add up to 7/6, which is more than one shift a week

It exits with 1 if the table is refused, 2 for a wrong option or a file that can't be read, and 3 if
the output can't be written.

A rota of 30 people over 60 weeks takes a second or two. The whole cycle is held in memory, and
awkward fractions can make it huge: two people over five million weeks took 15 s and 800 MB.

## How sure it is

**Proved,** for any shares once they've been read:
- No rota that honors the shares is shorter than the one that's planned.
- Shares are refused only if no rota of up to three billion weeks could honor them, and are said not
  to add up only if no rota of any length could.
- The faults that are found are exactly the shifts whose shares miss their need, and the people
  whose shares come to more than one shift a week.
- Given the weeks that a person works, they never get further ahead or behind than the measured
  figures, and they reach both. Picking out those weeks is only tested.

**Checked on every run,** before the rota is printed, by a check that's proved to match these rules:
- Everyone works exactly their share of each shift.
- Every week, every shift has exactly the people that it needs.

Nobody works twice in a week, because a roster has room for only one duty for each person.

**Only tested:**
- Reading the table, and printing the rota and the refusals. test/audit.py, which needs Python,
  checks the printout against the rules with arithmetic of its own.
- That shares which add up do get a rota.
- The spread. A search spaces each person's hard shifts evenly and avoids two weeks running, even
  where the cycle starts again. It gives less weight to spacing the other shifts. It may miss the
  best order, and some shares leave no way to space everyone evenly.
