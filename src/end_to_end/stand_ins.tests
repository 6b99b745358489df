// Named stand-ins who get the shift.
import server/scenarios { CommandResult }
import ./teams { pairs, quarters }
import ./tool { run_calendar, with_tool }

test "a named stand-in takes the shift, and is paid back" with scenarios {
  with_tool(() => {
    away = "Ann, 2027-01-11, , ben\n"
    stdout = """
        The shortest cycle is 4 weeks. Hard shifts are marked *.

        Week of     Fri*
        2027-01-04  Dev
        2027-01-11  Ben
        2027-01-18  Ann
        2027-01-25  Cat
        2027-02-01  Dev
        2027-02-08  Ann
        2027-02-15  Ben
        2027-02-22  Cat

        Changes from the cycle:

        Week of     Shift  Off  On
        2027-01-11  Fri*   Ann  Ben
        2027-01-18  Fri*   Ben  Ann

        How far ahead of or behind their share each person ever gets, in shifts,
        counting from week 1 to the end of any week:

        Person  Shift  Share  Turns  Ahead  Behind  Extra
        Ann     Fri*     1/4      2    1/2     1/2      0
        Ben     Fri*     1/4      2    1/2     1/2      0
        Cat     Fri*     1/4      2      0     3/4      0
        Dev     Fri*     1/4      2    3/4       0      0

        """
    expect run_calendar(quarters, away, 8) == CommandResult { stdout }
  })
}

test "a named stand-in takes each shift of a long spell, however far ahead they get"
    with scenarios {
  with_tool(() => {
    away = "Ann, 2027-01-11, 2027-02-14, Dev\n"
    stdout = """
        The shortest cycle is 4 weeks. Hard shifts are marked *.

        Week of     Fri*
        2027-01-04  Dev
        2027-01-11  Dev
        2027-01-18  Ben
        2027-01-25  Cat
        2027-02-01  Dev
        2027-02-08  Dev
        2027-02-15  Ben
        2027-02-22  Cat

        Changes from the cycle:

        Week of     Shift  Off  On
        2027-01-11  Fri*   Ann  Dev
        2027-02-08  Fri*   Ann  Dev

        How far ahead of or behind their share each person ever gets, in shifts,
        counting from week 1 to the end of any week:

        Person  Shift  Share  Turns  Ahead  Behind  Extra
        Ann     Fri*     1/4      0      0       2     -2
        Ben     Fri*     1/4      2    1/4     1/2      0
        Cat     Fri*     1/4      2      0     3/4      0
        Dev     Fri*     1/4      4    5/2       0     +2

        """
    expect run_calendar(quarters, away, 8) == CommandResult { stdout }
  })
}

test "the rest of a shift is covered around a named stand-in" with scenarios {
  with_tool(() => {
    away = "Ben, 2027-01-04\nEve, 2027-01-05, 2027-01-07, Fay\n"
    stdout = """
        The shortest cycle is 3 weeks.

        Week of     Sun
        2027-01-04  Ann + Fay
        2027-01-11  Ben + Dev
        2027-01-18  Cat + Eve

        Changes from the cycle:

        Week of     Shift  Off        On
        2027-01-04  Sun    Ben + Eve  Ann + Fay
        2027-01-11  Sun    Fay        Ben
        2027-01-18  Sun    Ann        Eve

        How far ahead of or behind their share each person ever gets, in shifts,
        counting from week 1 to the end of any week:

        Person  Shift  Share  Turns  Ahead  Behind  Extra
        Ann     Sun      1/3      1    2/3       0      0
        Ben     Sun      1/3      1    1/3     1/3      0
        Cat     Sun      1/3      1      0     2/3      0
        Dev     Sun      1/3      1    1/3     1/3      0
        Eve     Sun      1/3      1      0     2/3      0
        Fay     Sun      1/3      1    2/3       0      0

        """
    expect run_calendar(pairs, away, 3) == CommandResult { stdout }
  })
}
