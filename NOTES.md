# Notes

## Rules that must always hold
1. Over one cycle, I work exactly my agreed share of each shift. A calendar may end with turns owed.
2. Every week, in the cycle or a calendar, every shift has exactly the people that it needs. I never
   work twice in a week, on a shift that I have no share of, or while I'm away.
3. In a well-written table, shares that add up get the shortest cycle that honors them all. If that's
   over 100,000 weeks, they're refused at once.
4. Shares that can't add up are refused, naming each person or shift at fault, and nobody else,
   however long their cycle would be.
5. I never get further ahead or behind than the printout says, and I do get that far.
6. A week of a calendar is refused only if no roster for it could keep rule 2.
7. Time away never changes an earlier week, and with nobody away the calendar is the cycle.
8. My turn as a named stand-in is counted, and paid back, like any other cover.
9. If I'm away from my shift in the cycle and my named stand-in doesn't take my place, a note says
   so.
10. Paying back never gives me a hard shift straight after two hard weeks.

## Other rules

### Reading the files
- Cells may be separated by commas, semicolons, tabs or bars, and the `needs` row decides which.
- Space around a cell or its quotes is ignored, and so is the table's top left cell. Blank rows and
  blank cells at the end of a row are skipped, and the cells that a row leaves off count as blank.
- The `needs` and `hard` rows may come anywhere below the first, so nobody can have those names.
- A shift may need 0 people, and a person may have no shares.
- Decimals and percentages are refused, since 0.33 is seldom what was agreed. So is a share that by
  itself needs over three billion weeks, such as 1/4000000000. Each is a badly written cell.
- A cell with a control character in it is refused. Invisible characters, such as a zero-width space,
  count for nothing, though a name is printed with them. U+200E alone is dropped as a file is read.
- In comparing names, the apostrophes U+0027, U+2018, U+2019 and U+02BC are one character, and so are
  the dashes U+002D and U+2010 to U+2014. "Dan A" and "Dana" are different. A name is compared with
  the printout's marks in the same way, and one that could pass for a mark is a badly written cell.
- Days are written as 2027-01-04, and in no other way. A blank last day means one day away, and an
  empty away file means that nobody is away.

### Refusals and notes
- Bad options are reported first, and then files that can't be read or aren't UTF-8. A table is then
  refused for a badly written cell, for shares that don't add up, or for a cycle that's too long, in
  that order.
- A table is refused for its first badly written cell, with its line, but broken quotes and control
  characters are looked for before the rest. An away file is refused for the first bad cell in its
  first bad row, whatever is wrong with a later one, and even if that row is outside the calendar.
- To find the share that makes a cycle too long, the table is read row by row. So the blame may fall
  on a plain 1/2 that comes after the awkward ones.
- A calendar can't have a day after 9999-12-31, even in its last week. That's a bad option.
- A cycle of over 520 weeks gets a note on standard error before the work starts, even for a short
  calendar, but not with any refusal. Notes on names come after it, and before the printout.

### The cycle and the figures
- A person's hard shifts are spread as one set, whichever shifts they are. The spread is an aim, which
  gives way to the numbered rules.
- The same table always gives the same rota, and with the same dates and time away, the same
  calendar. That settles any tie that the four rules of cover leave.
- A person gets a row for their hard shifts together, or all their shifts together, only if that
  covers more than one shift. Its extra is the sum of theirs. Someone with no shares gets a row of
  zeros for all shifts.

### Cover and paying back
- Nobody has worked before a calendar's week 1, whatever the cycle ends with. So in choosing cover,
  week 1 has no previous week, and nobody has had two hard weeks before week 3.
- In choosing cover, the cycle's next week counts even if it's past the calendar's end, or the
  stand-in will be away for it.
- Someone who hands a shift over is free to be paid back on a later shift of the same week.

### Named stand-ins
- The first row that names a stand-in for me in a week counts even if that name is passed over. A
  later row with another name gets its note even if its stand-in ends up on that shift, and the note
  then says that they're on it. A row that repeats a name that's kept gets none.
- When names clash, the week's usable names are numbered in the file's order. Of the rosters that keep
  the most, those whose numbers have the lowest total win, and the four rules of cover settle the rest.
- A stand-in who's already on the shift can still be moved to another by cover, or by someone else's
  name.
- Two people who name each other are two pairs, and each gets a note, as rule 9 needs.
