// How the names of people and shifts are printed, and which would mislead.
import server/scenarios { CommandResult, run_command }
import ./printout { saved, with_heading }
import ./tool { refused, run_calendar, with_tool }

// Two Hebrew names, two Arabic ones, and Friday in Arabic.
const sarah = "\u{5e9}\u{5e8}\u{5d4}"
const david = "\u{5d3}\u{5d5}\u{5d3}"
const omar = "\u{639}\u{645}\u{631}"
const maryam = "\u{645}\u{631}\u{64a}\u{645}"
const friday = "\u{62c}\u{645}\u{639}\u{629}"

fn marked(name: Str) -> Text { "\u{200e}{name}\u{200e}" }

test "a name that looks like one of the printout's marks is refused" with scenarios {
  with_tool(() => {
    expect run_command("", input: ",Fri,Sunday*\nneeds,1,1\nAnn,1,\nBen,,1\n")
      == refused("rota: line 1: \"Sunday*\" can't end in *: the \"hard\" row marks hard shifts\n")
    expect run_command("", input: ",(all shifts)\nneeds,1\nAnn,1\n")
      == refused("rota: line 1: \"(all shifts)\" would look like one of the printout's totals\n")
    expect run_command("", input: ",Fri,Sun\nneeds,1,1\nAnn + Ben,1,\nCat,,1\n") == refused(
      "rota: line 3: \"Ann + Ben\" would look like two people, since the rota joins names with +\n"
    )
    expect run_command("", input: ",Fri\nneeds,1\n-,1\n")
      == refused("rota: line 3: \"-\" would look like a shift with nobody on it\n")
  })
}

test "other names with marks in them are printed as typed" with scenarios {
  with_tool(() => {
    table = ",5* desk,Sun\nneeds,1,2\nhard,no,yes\nAnn & Ben,,1\nJo+,1,\nO’Neil,,1\n"
    stdout = with_heading("""
        The shortest cycle is 1 week. Hard shifts are marked *.

        Week  5* desk  Sun*
           1  Jo+      Ann & Ben + O’Neil

        Person     Shift    Share  Turns  Ahead  Behind
        Ann & Ben  Sun*         1      1      0       0
        Jo+        5* desk      1      1      0       0
        O’Neil     Sun*         1      1      0       0

        """)
    expect run_command("", input: table) == CommandResult { stdout }
  })
}

test "a right-to-left name has a left-to-right mark on each side" with scenarios {
  with_tool(() => {
    table = "name,Fri,Sun\nneeds,1,1\nhard,no,no\n{sarah},1,\n{david},,1\n"
    stdout = with_heading("""
        The shortest cycle is 1 week.

        Week  Fri  Sun
           1  {marked(sarah)}  {marked(david)}

        Person  Shift  Share  Turns  Ahead  Behind
        {marked(sarah)}     Fri        1      1      0       0
        {marked(david)}     Sun        1      1      0       0

        """)
    expect run_command("", input: table) == CommandResult { stdout }
  })
}

test "a name can be copied from the printout, with its marks" with scenarios {
  with_tool(() => {
    table = "name,{friday}\nneeds,1\nhard,yes\n{omar},1/3\n{maryam},1/3\nAnn,1/3\n"
    away = "{marked(omar)},2027-01-11,,{marked(maryam)}\n"
    stdout = with_heading("""
        The shortest cycle is 3 weeks. Hard shifts are marked *.

        Week of     {marked(friday)}*
        2027-01-04  Ann
        2027-01-11  {marked(maryam)}
        2027-01-18  {marked(omar)}

        Changes from the cycle:

        Week of     Shift  Off   On
        2027-01-11  {marked(friday)}*  {marked(omar)}   {marked(maryam)}
        2027-01-18  {marked(friday)}*  {marked(maryam)}  {marked(omar)}

        Person  Shift  Share  Turns  Ahead  Behind  Extra
        {marked(omar)}     {marked(friday)}*    1/3      1      0     2/3      0
        {marked(maryam)}    {marked(friday)}*    1/3      1    1/3     1/3      0
        Ann     {marked(friday)}*    1/3      1    2/3       0      0

        """)
    expect run_calendar(table, away, 3) == CommandResult { stdout }
  })
}

// README.md gives this as a known limit.
test "a name made only of Arabic digits gets no marks" with scenarios {
  with_tool(() => {
    run = run_command("", input: "name,\u{661},\u{662}\nneeds,1,1\nhard,no,no\nAnn,1,\nBen,,1\n")
    expect run.stdout.contains("\nWeek  \u{661}    \u{662}\n")
    expect run == CommandResult { stdout: saved("arabic_digits") }
  })
}
