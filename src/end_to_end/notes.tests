// Named stand-ins who don't get the shift, and the notes that say so.
import server/scenarios { CommandResult }
import ./teams { helpline, pairs, quarters }
import ./tool { note, refused, run_calendar, with_tool }

test "a name that's passed over gets a note" with scenarios {
  with_tool(() => {
    stdout = """
        The shortest cycle is 6 weeks. Hard shifts are marked *.

        Week of     Friday night*  Saturday night*  Sunday
        2027-01-04  Cat            Dev              Ann + Eve

        Changes from the cycle:

        Week of     Shift          Off  On
        2027-01-04  Friday night*  Ben  Cat

        How far ahead of or behind their share each person ever gets, in shifts,
        counting from week 1 to the end of any week:

        Person  Shift            Share  Turns  Ahead  Behind  Extra
        Ann     Friday night*      1/3      0      0     1/3      0
        Ann     Sunday             1/2      1    1/2       0      0
        Ann     (all shifts)       5/6      1    1/6       0      0
        Ben     Friday night*      1/3      0      0     1/3     -1
        Ben     Saturday night*    1/6      0      0     1/6      0
        Ben     Sunday             1/3      0      0     1/3      0
        Ben     (hard shifts)      1/2      0      0     1/2     -1
        Ben     (all shifts)       5/6      0      0     5/6     -1
        Cat     Friday night*      1/6      1    5/6       0     +1
        Cat     Saturday night*    1/3      0      0     1/3      0
        Cat     Sunday             1/6      0      0     1/6      0
        Cat     (hard shifts)      1/2      1    1/2       0     +1
        Cat     (all shifts)       2/3      1    1/3       0     +1
        Dev     Saturday night*    1/3      1    2/3       0      0
        Dev     Sunday             1/2      0      0     1/2      0
        Dev     (all shifts)       5/6      1    1/6       0      0
        Eve     Friday night*      1/6      0      0     1/6      0
        Eve     Saturday night*    1/6      0      0     1/6      0
        Eve     Sunday             1/2      1    1/2       0      0
        Eve     (hard shifts)      1/3      0      0     1/3      0
        Eve     (all shifts)       5/6      1    1/6       0      0

        """
    stderr = note("2027-01-04", "Dev isn't standing in for Ben: Dev has no share of that shift")
    expect run_calendar(helpline, "Ben,2027-01-04,,Dev\n", 1) == CommandResult { stdout, stderr }
  })
}

test "only the first row that names a stand-in for a week counts" with scenarios {
  with_tool(() => {
    away = "Ann, 2027-01-11, 2027-01-12,\nAnn, 2027-01-16, , Dev\nAnn, 2027-01-13, , Ben\n"
    stdout = """
        The shortest cycle is 4 weeks. Hard shifts are marked *.

        Week of     Fri*
        2027-01-04  Dev
        2027-01-11  Dev
        2027-01-18  Ben
        2027-01-25  Cat

        Changes from the cycle:

        Week of     Shift  Off  On
        2027-01-11  Fri*   Ann  Dev

        How far ahead of or behind their share each person ever gets, in shifts,
        counting from week 1 to the end of any week:

        Person  Shift  Share  Turns  Ahead  Behind  Extra
        Ann     Fri*     1/4      0      0       1     -1
        Ben     Fri*     1/4      1    1/4     1/2      0
        Cat     Fri*     1/4      1      0     3/4      0
        Dev     Fri*     1/4      2    3/2       0     +1

        """
    stderr = note("2027-01-11", "Ben isn't standing in for Ann: an earlier row names Dev")
    expect run_calendar(quarters, away, 4) == CommandResult { stdout, stderr }
  })
}

test "a name does nothing in a week with no shift to take" with scenarios {
  with_tool(() => {
    away = "Ann, 2027-01-18, , Dev\nAnn, 2027-01-11\n"
    stdout = """
        The shortest cycle is 4 weeks. Hard shifts are marked *.

        Week of     Fri*
        2027-01-04  Dev
        2027-01-11  Cat
        2027-01-18  Ben
        2027-01-25  Ann

        Changes from the cycle:

        Week of     Shift  Off  On
        2027-01-11  Fri*   Ann  Cat
        2027-01-25  Fri*   Cat  Ann

        How far ahead of or behind their share each person ever gets, in shifts,
        counting from week 1 to the end of any week:

        Person  Shift  Share  Turns  Ahead  Behind  Extra
        Ann     Fri*     1/4      1      0     3/4      0
        Ben     Fri*     1/4      1    1/4     1/2      0
        Cat     Fri*     1/4      1    1/2     1/4      0
        Dev     Fri*     1/4      1    3/4       0      0

        """
    stderr = note("2027-01-18", "Dev isn't standing in for Ann: the cycle gives Ann no shift then")
    expect run_calendar(quarters, away, 4) == CommandResult { stdout, stderr }
  })
}

test "a name for a turn that only came from paying back gets a note" with scenarios {
  with_tool(() => {
    away = "Ann,2027-01-18,,Ben\nAnn,2027-01-25,,Fay\n"
    stdout = """
        The shortest cycle is 3 weeks.

        Week of     Sun
        2027-01-04  Ben + Eve
        2027-01-11  Dev + Fay
        2027-01-18  Ben + Cat
        2027-01-25  Ben + Eve

        Changes from the cycle:

        Week of     Shift  Off  On
        2027-01-18  Sun    Ann  Ben

        How far ahead of or behind their share each person ever gets, in shifts,
        counting from week 1 to the end of any week:

        Person  Shift  Share  Turns  Ahead  Behind  Extra
        Ann     Sun      1/3      0      0     4/3     -1
        Ben     Sun      1/3      3    5/3       0     +1
        Cat     Sun      1/3      1      0     2/3      0
        Dev     Sun      1/3      1    1/3     1/3      0
        Eve     Sun      1/3      2    2/3       0      0
        Fay     Sun      1/3      1    1/3     1/3      0

        """
    stderr = note("2027-01-25", "Fay isn't standing in for Ann: the cycle gives Ann no shift then")
    expect run_calendar(pairs, away, 4) == CommandResult { stdout, stderr }
  })
}

test "a stand-in who can't be spared gets a note, but a refusal gets none" with scenarios {
  with_tool(() => {
    table = ",Fri,Sun\nneeds,1,1\nAnn,1/2,1/2\nBen,1/4,1/2\nCat,1/4"
    run = run_calendar(table, "Ann, 2027-01-04, 2027-01-31, Ben", 4)
    expect run.exit_code == 0
    expect run.stderr.count("Ben isn't standing in for Ann: Ben is needed on another shift\n") == 2
    expect run_calendar(table, "Ann, 2027-01-04, 2027-01-31, Ben\nCat, 2027-01-25", 4)
      == refused("rota: the week of 2027-01-25 has too few people for Fri, Sun\n")
  })
}

test "only a row's weeks in the calendar count toward its notes" with scenarios {
  with_tool(() => {
    away = "Ann, 2026-12-01, 2027-02-01, Ben\nCat, 2026-12-01, , Dev\nCat, 2027-01-25, , Dev"
    expect run_calendar(pairs, away, 2).stderr
      == note("2027-01-04", "Ben isn't standing in for Ann: the cycle gives Ann no shift then")
    expect run_calendar(pairs, away, 3).stderr == ""
  })
}

test "notes go by week and then by row, with one for each pair" with scenarios {
  with_tool(() => {
    away = """
        Dev, 2027-01-04, 2027-02-01, Fay
        Eve, 2027-01-04, , Cat
        Ben, 2027-01-04, , Cat
        Ben, 2027-01-05, , Cat
        Eve, 2027-01-05, , Cat
        Eve, 2027-01-06, , Ann
        Cat, 2027-01-18, , Ann
        Ann, 2027-01-18, , Cat
        """
    expect run_calendar(pairs, away, 5).stderr
      == [
        note("2027-01-04", "Cat isn't standing in for Ben: Cat is taking Eve's place"),
        note(
          "2027-01-04",
          "Ann isn't standing in for Eve: an earlier row names Cat, though Ann is on that shift anyway",
        ),
        note(
          "2027-01-11",
          "Fay isn't standing in for Dev: the cycle already has Fay on that shift",
        ),
        note("2027-01-18", "Ann isn't standing in for Cat: Ann is away too"),
        note("2027-01-18", "Cat isn't standing in for Ann: Cat is away too"),
        note(
          "2027-02-01",
          "Fay isn't standing in for Dev: the cycle already has Fay on that shift",
        ),
      ].join("")
  })
}
