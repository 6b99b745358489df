# rota

Turns agreed shares of shifts into the shortest cycle of weekly rosters, with each person's hard
shifts spread out. It prints the cycle, and how far ahead or behind each person ever gets.

    stet build
    tmp/main examples/helpline.csv

With no file, it reads standard input.

## The table

It's CSV, with a column for each shift and a row for each person.

    name,  Friday night, Saturday night, Sunday
    needs, 1,            1,              2
    hard,  yes,          yes,            no
    Ann,   1/3,          ,               1/2
    Ben,   1/3,          1/6,            1/3
    Cat,   1/6,          1/3,            1/6
    Dev,   ,             1/3,            1/2
    Eve,   1/6,          1/6,            1/2

- `needs` is how many people the shift needs each week. `hard` marks the unpopular shifts, and can
  be left out.
- A share is a fraction of the weeks, so 1/3 is one week in three. It can also be 1, 0 or blank. In
  a spreadsheet, format the cells as text first, or 1/3 may become a date.
- A shift's shares have to add up to its need, and a person's to at most 1.
- Put a name that has a comma in it in quotes, as in `"Li, Ann"`.
- A person or a shift can only be listed once. Case, extra space and the kind of apostrophe or dash
  make no difference, so O'Neil and O’Neil are one person. Other spellings, such as ONeil, count as
  different people, who could be put on in the same week. Names are printed as typed.
- A name can't look like one of the printout's marks. A shift can't end in `*`, or be called
  `(hard shifts)` or `(all shifts)`. A person can't be called just a dash, or have `+` as a word by
  itself. `Ann & Ben`, `Jo+` and a shift `5* desk` are fine.

## The printout

    The shortest cycle is 6 weeks. Hard shifts are marked *.

    Week  Friday night*  Saturday night*  Sunday
       1  Ben            Dev              Ann + Eve
       2  Eve            Cat              Ben + Dev
       3  Ann            Ben              Cat + Eve
       4  Cat            Dev              Ann + Ben
       5  Ben            Eve              Ann + Dev
       6  Ann            Cat              Dev + Eve

    How far ahead of or behind their share each person ever gets, in shifts,
    counting from week 1 to the end of any week:

    Person  Shift            Share  Turns  Ahead  Behind
    Ann     Friday night*      1/3      2      0     2/3
    Ann     Sunday             1/2      3    1/2     1/2
    Ann     (all shifts)       5/6      5    1/6     2/3
    Ben     Friday night*      1/3      2    2/3     1/3
    Ben     Saturday night*    1/6      1    1/2     1/3
    Ben     Sunday             1/3      2    2/3     1/3
    Ben     (hard shifts)      1/2      3    1/2       0
    Ben     (all shifts)       5/6      5    5/6       0
    ...

Ann's share comes to a third of a Friday night each week. After week 2 she has worked none, so she's
2/3 of a shift behind. Everyone is level at the end of the cycle, which then starts again.

Shares that can't add up are refused:

    $ printf ',Fri,Sun\nneeds,1,1\nAnn,2/3,1/2\nBen,1/3,1/3\n' | tmp/main
    rota: Sun needs 1 person, so its shares must add up to 1, not 5/6
    rota: Ann's shares add up to 7/6, which is more than one shift a week

So are shares that add up but need a cycle of over 100,000 weeks, which fractions down to twelfths
never do:

    $ printf ',Fri\nneeds,1\nAnn,1/100001\nBen,100000/100001\n' | tmp/main
    rota: Ann's share of Fri takes the cycle past 100,000 weeks: use simpler fractions

It exits with 1 if the table is refused, 2 for a wrong option or a file that can't be read, and 3 if
the output can't be written. If its reader goes away, as `head` does, it exits quietly with 141.

A rota of 30 people over 60 weeks takes a second or two. The whole cycle is held in memory, and
over the full 100,000 weeks, 8 people took 4 s and 50 MB, and 30 people took 40 s and 270 MB.
A refusal takes no noticeable time, unless thousands of people have different fractions in the
billions: adding up 10,000 of those took half a second, and 30,000 took 4 s.

## How sure it is

**Proved,** for any shares once they've been read, and up to the point where they're put into words:
- In the rota, everyone works exactly their share of each shift, and every week, every shift has
  exactly the people that it needs. Nobody works twice in a week, because a roster has room for only
  one duty for each row of the table. Spotting one person in two rows is only tested.
- No rota that honors the shares is shorter.
- Shares that add up are refused only if they need a cycle of over 100,000 weeks. Those always are,
  before any week is worked out.
- Breaking the shares into weeks can't reach a dead end, and spreading the weeks can't break a rule.
  The rota is also checked before it's printed, and that check is proved to pass.
- Shares that don't add up are refused for that, however long their cycle would be, and it's only
  said if no rota of any length could honor them. The refusal has one line for each shift whose
  shares miss its need, and one for each person whose shares come to more than one shift a week.
  Each line begins with that name, and there are no others.
- A cycle that's too long is blamed on the first share that makes it so.
- Every share above 0 has a row of figures. In each row, the turns are what the person's agreed
  shares come to. Counting their weeks in the rota against those shares, they never get further
  ahead or behind than the row says, they reach both figures, and they end the cycle level.

**Where the proofs stop.** They show that a run which finishes has the right answer, but not that
every run finishes:
- Each week is proposed by a flow from the graph library. A wrong proposal is mended, by code that's
  proved to end and not to panic. That the flow itself ends and doesn't panic is only tested. The
  rest of breaking the shares into weeks is proved not to panic, short of a table with about a
  billion cells.
- Choosing who swaps weeks in the search is proved to end and not to panic. The rest of the search,
  such as its scoring, is only tested not to, and so are finding the cycle's length, adding up the
  shares, the last check and measuring the figures. Their indexes and arithmetic are checked as they
  run.
- A very large team over a long cycle can run out of memory.

**Only tested:**
- Reading the table, which includes refusing names that are repeated or look like the printout's
  marks. A test writes random agreements in random layouts, and reads them back.
- Printing the rota, the figures, and a refusal's lines and the totals in them. So is which rows of
  totals a person gets, and when a long cycle gets a note. test/audit.py, which needs Python, checks
  the printout against the rules with arithmetic of its own.
- The spread. A search spaces each person's hard shifts evenly and avoids two weeks running, even
  where the cycle starts again. It gives less weight to spacing the other shifts. It may miss the
  best order, and some shares leave no way to space everyone evenly. test/spread.py measures the
  printout for tables that do have a perfectly even rota, and holds it to these limits:

  | Team | Hard shifts two weeks running | A gap is off the even one by | People with even gaps |
  |-|-|-|-|
  | 8 people, 12 weeks | none | nothing | all |
  | 40 people, 24 weeks | none | at most 2 weeks | at least two thirds |
  | 200 people, 120 weeks | at most 1 in 100 | at most 4 weeks | no limit |

  The search has less time for each week of a longer cycle. With 30 people over 840 weeks or more,
  2 or 3 hard shifts in 100 came two weeks running when none had to. No test limits that.
