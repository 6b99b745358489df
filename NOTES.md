# Notes

## Open questions about the spec
None.

## Rules that must always hold
1. Over one cycle, I work exactly my agreed share of each shift.
2. Every week, every shift has exactly the people that it needs.
3. I never work more than once in a week.
4. No shorter cycle could honor every share.
5. Shares that can't add up are refused, naming each person or shift at fault, and nobody else,
   however long their cycle would be.
6. I never get further ahead or behind than the printout says, and I do get that far.
7. In a well-written table, shares that add up get a rota if their shortest cycle is at most 100,000
   weeks, and are refused at once if it's longer.

## Other rules
- A share is a fraction of the weeks: "half of the Sundays" is one Sunday in two, however many
  others are on. So a shift's shares add up to its need, and not to 1.
- The coordinator marks the hard shifts, and "hard" and "unpopular" are the same. They're spread for
  each person: all of one person's hard shifts, taken together, should come at even intervals.
- The spread is an aim. The rules above always come first, and it never lengthens the cycle.
- Decimals and percentages are refused, since 0.33 is seldom what was agreed.
- Cells may be separated by commas, semicolons, tabs or bars, and the `needs` row decides which.
- Space around a cell or its quotes is ignored, and so is the top left cell. Blank rows are skipped,
  and the cells that a short row leaves off count as blank.
- The `needs` and `hard` rows may come anywhere below the first, so nobody can have those names.
- A shift may need 0 people, and a person may have no shares.
- Names that differ only in case, or in how much space is between their words, are the same, and a
  repeated one is refused. "Dan A" and "Dana" are different.
- In comparing names, of people or of shifts, the apostrophes U+0027, U+2018, U+2019 and U+02BC are
  one character, and so are the dashes U+002D and U+2010 to U+2014.
- A cell with a control character or a mark of text direction in it is refused. Other invisible
  characters, such as a zero-width space, count for nothing, though a name is printed as typed.
- A name that could pass for one of the printout's marks is a badly written cell. README.md lists
  them. It's judged as names are compared, so case, space and invisible characters don't hide one.
- A table with badly written cells is refused for the first of them, with its line. Broken quotes
  and control characters are looked for before the rest.
- A share that by itself needs over three billion weeks, such as 1/4000000000, is a badly written
  cell. Such cells are refused first, then shares that don't add up, then a cycle that's too long.
- A cycle that's too long is blamed on the first share that takes it past the limit, reading the
  table row by row. That may be a plain 1/2 that comes after the awkward ones.
- A rota of over 520 weeks gets a note on standard error before the work starts. A refusal doesn't.
- The same table always gives the same rota.
- Being ahead or behind is measured from the start of week 1. A person gets a row for their hard
  shifts together, or all their shifts together, only if that covers more than one shift.
