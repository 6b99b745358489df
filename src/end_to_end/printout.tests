// Whole printouts to expect, and ways to pick out the rows that a test is about.
import server/scenarios { CommandResult }

const figures_heading = """
    How far ahead of or behind their share each person ever gets, in shifts,
    counting from week 1 to the end of any week:
    """

const files = embed "printouts/"

// Every printout has the same heading above its figures, so tests leave it out, and this adds it.
pub fn with_heading(printout: Str) -> Text {
  printout.replace("\n\nPerson ", "\n\n{figures_heading}\n\nPerson ")
}

// Returns the printout in printouts/NAME.txt, with the heading added.
pub fn saved(name: Str) -> Text {
  (_, contents) = files.first_where(file => file.0 == "{name}.txt")
    else panic("there's no printout called {name}")
  with_heading(contents.utf8_lossy())
}

// Returns that many of the calendar's rows, starting with the week of `first_day`.
pub fn weeks(run: CommandResult, first_day: Str, count: Size) -> Text {
  lines = run.stdout.lines()
  first = lines.find_where(line => line.starts_with(first_day)) else panic("that week is missing")
  lines[first..first + count].join("\n")
}

// Returns the rows of changes, whose columns are the week, the shift, who's off and who's on.
pub fn changes(run: CommandResult) -> Text {
  lines = run.stdout.lines()
  title = lines.find("Changes from the cycle:") else return ""
  lines[title..].filter(line => line.starts_with("20")).join("\n")
}

// Returns the last cell in the person's row of figures for the shift.
pub fn extra(run: CommandResult, person: Str, shift: Str) -> Text {
  row = run.stdout.lines().first_where(line => line.starts_with(person) and line.contains(shift))
    else panic("that row is missing")
  row.words().last() else panic("the row has cells")
}
