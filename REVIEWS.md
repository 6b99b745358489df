# Reviews

## 2027-01-08, at 4b4a3f8

### What was tried
- 12,900 random calendars of up to 11 people and 5 shifts, with time away and named stand-ins in
  most of them, against a new model of NOTES.md that tries every roster. All 96,000 weeks agreed.
- Away files with a byte-order mark, CRLF, a lone CR, tabs, quotes, odd spaces, accents, repeated
  rows, cells out of place, other forms of date, and the years 0000 and 9999. Files that were cut
  short, linked, piped, in UTF-16, or the program's own printout. The limits of each option.
- Size: 520 weeks for 300 people on 84 shifts, with 15,600 named rows, took 15 s. A cycle of 27,720
  weeks for 110 people took 34 s. Nothing panicked.
- Spread: in 14 tables where each hard shift has its own pool of people, with cycles of 6 to 27,720
  weeks, nobody had one two weeks running in the weeks that were printed.

### Bugs, worst first
The first uses this table, six.csv, whose cycle is Ben + Eve, then Dev + Fay, then Ann + Cat.

    name,Sun
    needs,2
    Ann,1/3
    Ben,1/3
    Cat,1/3
    Dev,1/3
    Eve,1/3
    Fay,1/3

**1. A named stand-in who is free to take the shift is left off it.** Run
`tmp/main six.csv --from 2027-01-04 --weeks 4 --away away.csv` with these rows:

    Dev, 2027-01-11, , Ben
    Ann, 2027-01-18, , Ben
    Eve, 2027-01-25, , Ben

- Right answer: Ben works in the week of 2027-01-25. With just the first two rows, that week is
  Ann + Eve, so the calendar shows Ben as free when Eve asks him. The ticket says that the named
  person takes the shift, and no other rule stops him: he isn't away, has a share, and has no other
  shift that week. NOTES.md passes over someone who "already has a place on that same shift", as Ben
  does in the cycle, but he has none in the calendar, with Eve's row or without it.
- What it did: that week is Ann + Dev, with exit code 0 and no note. Ben, who agreed to work, is
  off. A named stand-in was left off like this 35 times in the random calendars.

**2. With `--away` given twice, the first file is ignored, and people are put on while away.** With
`Ben,2027-01-04` in a.csv and `Cat,2027-01-11` in b.csv, run
`tmp/main examples/helpline.csv --from 2027-01-04 --weeks 2 --away a.csv --away b.csv`.

- Right answer: Ben is off in the week of 2027-01-04 (rule 8), or the command is refused as a wrong
  option, with exit code 2. Many commands let the last option win, but here that loses a whole file
  of time away, and neither README.md nor `--help` says so.
- What it did: it printed a calendar with Ben on that Friday night, and no note. It also prints one
  if the first file doesn't exist.

**3. A Turkish name in capitals counts as a second person.** Run
`printf ',Fri,Sun\nneeds,1,1\nYıldız,1,\nYILDIZ,,1\n' | tmp/main`.

- Right answer: YILDIZ is refused as listed twice, as STRAUSS is after Strauß. It's Yıldız in
  capitals, and README.md and NOTES.md say that case makes no difference.
- What it did: it put her on both shifts in every week, with exit code 0. İpek and ipek also pass as
  two people, and an away file's stand-in YILDIZ "isn't a person in the table" that has Yıldız.

### For the owner to decide
These are documented, but could leave a shift with nobody who expects to work it.
- **A name that's passed over gets no note.** With examples/helpline.csv from 2027-01-04, the row
  `Ben,2027-01-04,,Dev` puts Cat on Friday night, since Dev has no share of it. Ben and Dev think
  it's settled, and Cat hasn't been asked. Should that be noted, or refused?
- **A name does nothing for a turn that came from cover or paying back.** With six.csv, the row
  `Ann,2027-01-18,,Ben` puts Ann on in the week of 2027-01-25, to pay Ben back. If she then adds
  `Ann,2027-01-25,,Fay`, Ben works that week and Fay doesn't, with no note. The ticket asks for
  this, but volunteers will arrange cover from the calendar, and not from the cycle.

## 2027-01-08, at 7f1a340

The code is as it was for the review above, so its three bugs are still open.

### What was tried
- The table: about 50 odd layouts and cells, 14 pairs of names that look alike, the example cut short
  at every byte, and 10,000 damaged copies of it in all four separators. Nothing panicked.
- The cycle: 1,500 random tables whose hard shifts share one pool of people. The length, staffing,
  shares and every printed figure agreed with a separate count.
- The spread: 3,787 small tables built from a perfectly even rota, and 39 with equal shares and
  cycles of up to 32,760 weeks.
- Size: up to 5,000 people, or 168 shifts. The slowest, 400 people on 168 shifts, took 35 s.
- Names in other scripts as they're displayed, long spells away, turns owed after ten years, a table
  that's edited while its calendar is in use, and a full disk.

### Bugs
**4. Hebrew or Arabic names are displayed under each other's shifts.** This gives Sarah every Friday
and David every Sunday, with both names in Hebrew:

    python3 -c 'print(",Fri,Sun\nneeds,1,1\n\u05e9\u05e8\u05d4,1,\n\u05d3\u05d5\u05d3,,1")' | tmp/main

- Right answer: a reader sees Sarah under Fri and David under Sun, as with any other names.
- What it did: the bytes are in that order, but laid out by Unicode's rules of text direction, the row
  has David under Fri and Sarah under Sun. That was seen by passing the printout through GNU FriBidi,
  and not on a screen. Browsers, mail programs and some terminals follow those rules.
- Off and On change places too in a calendar's changes, so the person who's away seems to be the
  cover. A left-to-right mark after the name, the usual way round this, is refused as a control
  character.

**Bug 3 also affects Greek,** which drops its accents in capitals.
`printf ',Fri,Sun\nneeds,1,1\nΝίκος,1\nΝΙΚΟΣ,,1\n' | tmp/main` should be refused for a name that's
listed twice, but takes him for two people, with exit code 0.

### For the owner to decide
None of these breaks a rule in NOTES.md, but each goes further than README.md would lead one to expect.
- **Paying back can give someone 13 hard shifts running.** Ann, Ben and Cat each have 1/3 of a hard
  Friday that needs 1. With `--from 2027-01-04 --weeks 52` and the row `Ann,2027-01-04,2027-07-04`,
  Ann comes back to every Friday from the week of 2027-07-05 to that of 2027-09-27. README.md only
  warns of "two weeks running". Should paying back be paced?
- **Adding a volunteer with no shares rewrites weeks that have been worked.** Add the row `Fay` to
  examples/helpline.csv, and run README.md's calendar again. Saturday in the week of 2027-01-11 was
  Ben's, as cover, and is now Eve's, so she gets the +1 that he earned. Reordering the rows changes
  the past too. README.md's advice on carrying a calendar on doesn't say that the table mustn't change.
- **Some cover is never paid back, even in README.md's example.** "Ben still owes a Friday night"
  is just as true with `--weeks 520`, since he's on Sunday whenever Cat has a Friday. So it is with
  just the row `Ben,2027-01-04,,Cat`, though the ticket says that a named stand-in is paid back like
  any other cover. Should a turn that can never be paid back be noted, or be settled by a swap?
- **A small team can get hard shifts two weeks running when nobody has to.** With this table, Ben
  works weeks 6 and 7, and Cat weeks 8 and 9. Ann, Cat and Eve could take the odd weeks, and the
  others the even ones.

      name,Fri,Sat
      needs,1,2
      hard,yes,yes
      Ann,,1/2
      Ben,1/4,1/4
      Cat,1/3,1/6
      Dev,1/12,5/12
      Eve,1/6,1/3
      Fay,1/6,1/3

  It happened in 137 of 530 tables of 8 people over 12 weeks where everyone could have had a hard
  shift every other week. README.md's "none" for that size is true of its test's tables, but not of
  all that have an even rota. Where it reports 2 or 3 in 100 for long cycles, 14 people with equal
  shares of 7 hard shifts had 12 in 100, once other people's shifts took the cycle to 27,720 weeks.
