# Reviews

## 2027-01-08, at 4b4a3f8

### What was tried
- 12,900 random calendars of up to 11 people and 5 shifts, with time away and named stand-ins in
  most of them, against a new model of NOTES.md that tries every roster. All 96,000 weeks agreed.
- Away files with a byte-order mark, CRLF, a lone CR, tabs, quotes, odd spaces, accents, repeated
  rows, cells out of place, other forms of date, and the years 0000 and 9999. Files that were cut
  short, linked, piped, in UTF-16, or the program's own printout. The limits of each option.
- Size: 520 weeks for 300 people on 84 shifts, with 15,600 named rows, took 15 s. A cycle of 27,720
  weeks for 110 people took 34 s. Nothing panicked.
- Spread: in 14 tables where each hard shift has its own pool of people, with cycles of 6 to 27,720
  weeks, nobody had one two weeks running in the weeks that were printed.

### Bugs, worst first
The first uses this table, six.csv, whose cycle is Ben + Eve, then Dev + Fay, then Ann + Cat.

    name,Sun
    needs,2
    Ann,1/3
    Ben,1/3
    Cat,1/3
    Dev,1/3
    Eve,1/3
    Fay,1/3

**1. A named stand-in who is free to take the shift is left off it.** Run
`tmp/main six.csv --from 2027-01-04 --weeks 4 --away away.csv` with these rows:

    Dev, 2027-01-11, , Ben
    Ann, 2027-01-18, , Ben
    Eve, 2027-01-25, , Ben

- Right answer: Ben works in the week of 2027-01-25. With just the first two rows, that week is
  Ann + Eve, so the calendar shows Ben as free when Eve asks him. The ticket says that the named
  person takes the shift, and no other rule stops him: he isn't away, has a share, and has no other
  shift that week. NOTES.md passes over someone who "already has a place on that same shift", as Ben
  does in the cycle, but he has none in the calendar, with Eve's row or without it.
- What it did: that week is Ann + Dev, with exit code 0 and no note. Ben, who agreed to work, is
  off. A named stand-in was left off like this 35 times in the random calendars.

**2. With `--away` given twice, the first file is ignored, and people are put on while away.** With
`Ben,2027-01-04` in a.csv and `Cat,2027-01-11` in b.csv, run
`tmp/main examples/helpline.csv --from 2027-01-04 --weeks 2 --away a.csv --away b.csv`.

- Right answer: Ben is off in the week of 2027-01-04 (rule 8), or the command is refused as a wrong
  option, with exit code 2. Many commands let the last option win, but here that loses a whole file
  of time away, and neither README.md nor `--help` says so.
- What it did: it printed a calendar with Ben on that Friday night, and no note. It also prints one
  if the first file doesn't exist.

**3. A Turkish name in capitals counts as a second person.** Run
`printf ',Fri,Sun\nneeds,1,1\nYıldız,1,\nYILDIZ,,1\n' | tmp/main`.

- Right answer: YILDIZ is refused as listed twice, as STRAUSS is after Strauß. It's Yıldız in
  capitals, and README.md and NOTES.md say that case makes no difference.
- What it did: it put her on both shifts in every week, with exit code 0. İpek and ipek also pass as
  two people, and an away file's stand-in YILDIZ "isn't a person in the table" that has Yıldız.

### For the owner to decide
These are documented, but could leave a shift with nobody who expects to work it.
- **A name that's passed over gets no note.** With examples/helpline.csv from 2027-01-04, the row
  `Ben,2027-01-04,,Dev` puts Cat on Friday night, since Dev has no share of it. Ben and Dev think
  it's settled, and Cat hasn't been asked. Should that be noted, or refused?
- **A name does nothing for a turn that came from cover or paying back.** With six.csv, the row
  `Ann,2027-01-18,,Ben` puts Ann on in the week of 2027-01-25, to pay Ben back. If she then adds
  `Ann,2027-01-25,,Fay`, Ben works that week and Fay doesn't, with no note. The ticket asks for
  this, but volunteers will arrange cover from the calendar, and not from the cycle.
