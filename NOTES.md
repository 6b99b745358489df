# Notes

## Open questions about the spec
- Should a name with Arabic digits and no right-to-left letter, such as a shift called ١, get
  left-to-right marks too? Two of those side by side can still be displayed in each other's columns.
  For now it doesn't, since the owner asked for other names to print as they did.

## Rules that must always hold
1. Over one cycle, I work exactly my agreed share of each shift. A calendar may end with turns owed.
2. Every week, every shift has exactly the people that it needs.
3. I never work more than once in a week.
4. No shorter cycle could honor every share.
5. Shares that can't add up are refused, naming each person or shift at fault, and nobody else,
   however long their cycle would be.
6. I never get further ahead or behind than the printout says, and I do get that far.
7. In a well-written table, shares that add up get a rota if their shortest cycle is at most 100,000
   weeks, and are refused at once if it's longer.
8. In a calendar, every shift is filled, and I never work while I'm away, twice in a week, or on a
   shift that I have no share of.
9. A week of a calendar is refused only if no such roster exists.
10. Time away never changes an earlier week, and with nobody away the calendar is the cycle.
11. If the away file names no stand-in, the four rules of cover and paying back alone settle the
    calendar.
12. My turn as a named stand-in is counted, and paid back, like any other cover.
13. If I'm away from my shift in the cycle and my named stand-in doesn't take my place, a note says
    so.
14. Paying back never gives me a hard shift straight after two hard weeks.

## Other rules
- A share is a fraction of the weeks: "half of the Sundays" is one Sunday in two, however many
  others are on. So a shift's shares add up to its need, and not to 1.
- The coordinator marks the hard shifts, and "hard" and "unpopular" are the same. They're spread for
  each person: all of one person's hard shifts, taken together, should come at even intervals.
- The spread is an aim. The rules above always come first, and it never lengthens the cycle.
- Decimals and percentages are refused, since 0.33 is seldom what was agreed.
- Cells may be separated by commas, semicolons, tabs or bars, and the `needs` row decides which.
- Space around a cell or its quotes is ignored, and so is the top left cell. Blank rows are skipped,
  and the cells that a short row leaves off count as blank.
- The `needs` and `hard` rows may come anywhere below the first, so nobody can have those names.
- A shift may need 0 people, and a person may have no shares.
- Names that differ only in case, or in how much space is between their words, are the same, and a
  repeated one is refused. "Dan A" and "Dana" are different.
- In comparing names, of people or of shifts, the apostrophes U+0027, U+2018, U+2019 and U+02BC are
  one character, and so are the dashes U+002D and U+2010 to U+2014.
- A cell with a control character in it is refused, or with any mark of text direction but U+200E.
  That one is dropped as a file is read. Other invisible characters, such as a zero-width space,
  count for nothing too, though a name is printed with them.
- Names in notes and refusals get no left-to-right marks, since those aren't part of the printout.
- A name that could pass for one of the printout's marks is a badly written cell. README.md lists
  them. It's judged as names are compared, so case, space and invisible characters don't hide one.
- A table with badly written cells is refused for the first of them, with its line. Broken quotes
  and control characters are looked for before the rest.
- A share that by itself needs over three billion weeks, such as 1/4000000000, is a badly written
  cell. Such cells are refused first, then shares that don't add up, then a cycle that's too long.
- A cycle that's too long is blamed on the first share that takes it past the limit, reading the
  table row by row. That may be a plain 1/2 that comes after the awkward ones.
- A cycle of over 520 weeks gets a note on standard error before the work starts, even for a short
  calendar. A refusal doesn't, whether it's of the table, the away file or a week.
- The same table always gives the same rota, and with the same dates and time away, the same
  calendar. That settles any tie that the four rules of cover leave.
- Being ahead or behind is measured from the start of week 1. A person gets a row for their hard
  shifts together, or all their shifts together, only if that covers more than one shift.
- A calendar runs past 9999-12-31 if any day of its last week does.
- Bad options, and then files that can't be read or aren't UTF-8, are reported before any refusal.
- An away file is refused for its first bad row, even if a later one has broken quotes or a control
  character, and for the first bad cell in that row. A row outside the calendar is checked too.
- Days are written as 2027-01-04, and in no other way. Blank cells at the end of a row don't count,
  so a blank last day means one day away. An empty away file means that nobody is away.
- A named stand-in who has another shift that week leaves it, and it's covered like any empty place.
- Only the first row that names a stand-in for me in a week counts, even if that name is passed over.
- In a week when the stand-in is away too, has no share of the shift, or already has a place on that
  same shift in the cycle, the name is passed over and cover is chosen as usual. So it is if the
  week couldn't be filled with them there.
- A stand-in who's already on the shift is only kept from being taken off it by paying back. Cover
  can still move them to another shift, and so can someone else's name.
- If a week's names can't all be kept, as when two people name one stand-in, as many as possible
  are. Earlier rows win a tie: the week's usable names are numbered in the file's order, and those
  with the lowest total are kept. The four rules of cover settle what's left.
- A row that an earlier one overrules gets its note even if its stand-in ends up on that shift, and
  the note then says that they're on it. A row that repeats a name that's kept gets none.
- Two people who name each other are two pairs, and each gets a note, as rule 13 needs.
- Notes on names come after any note on a long cycle, and before the printout.
- In choosing cover, week 1 has no previous week. The cycle's next week counts even if it's past the
  calendar's end, or the stand-in will be away for it.
- Nobody has had two hard weeks before a calendar's week 3, whatever the cycle ends with.
- Someone who hands a shift over is free to be paid back on a later shift of the same week.
- In a row for several shifts together, the extra is the sum of the extras of those shifts.
