// When cover isn't paid back, or has to wait.
import server/scenarios { CommandResult }
import ./teams { helpline, pairs }
import ./tool { note, run_calendar, with_tool }

test "a calendar can end with turns owed" with scenarios {
  with_tool(() => {
    away = "Ben, 2027-01-04, 2027-01-06\nCat, 2027-01-16, 2027-01-19\n"
    stdout = """
        The shortest cycle is 6 weeks. Hard shifts are marked *.

        Week of     Friday night*  Saturday night*  Sunday
        2027-01-04  Cat            Dev              Ann + Eve
        2027-01-11  Eve            Ben              Ann + Dev
        2027-01-18  Ann            Ben              Dev + Eve
        2027-01-25  Cat            Dev              Ann + Ben
        2027-02-01  Ben            Eve              Cat + Dev
        2027-02-08  Ann            Cat              Ben + Eve
        2027-02-15  Ben            Dev              Ann + Eve
        2027-02-22  Eve            Cat              Ben + Dev

        Changes from the cycle:

        Week of     Shift            Off  On
        2027-01-04  Friday night*    Ben  Cat
        2027-01-11  Saturday night*  Cat  Ben
        2027-01-11  Sunday           Ben  Ann
        2027-01-18  Sunday           Cat  Dev
        2027-02-01  Sunday           Ann  Cat
        2027-02-08  Sunday           Dev  Ben

        How far ahead of or behind their share each person ever gets, in shifts,
        counting from week 1 to the end of any week:

        Person  Shift            Share  Turns  Ahead  Behind  Extra
        Ann     Friday night*      1/3      2      0     2/3      0
        Ann     Sunday             1/2      4      1       0      0
        Ann     (all shifts)       5/6      6    2/3     2/3      0
        Ben     Friday night*      1/3      2      0     4/3     -1
        Ben     Saturday night*    1/6      2    3/2     1/6     +1
        Ben     Sunday             1/3      3    1/3       1      0
        Ben     (hard shifts)      1/2      4    1/2     1/2      0
        Ben     (all shifts)       5/6      7    1/3     5/6      0
        Cat     Friday night*      1/6      2    4/3       0     +1
        Cat     Saturday night*    1/3      2      0     5/3     -1
        Cat     Sunday             1/6      1    1/6     2/3      0
        Cat     (hard shifts)      1/2      4    1/2     1/2      0
        Cat     (all shifts)       2/3      5    1/3       1      0
        Dev     Saturday night*    1/3      3    2/3       0      0
        Dev     Sunday             1/2      4    1/2     1/2      0
        Dev     (all shifts)       5/6      7    5/6       0      0
        Eve     Friday night*      1/6      2    2/3     1/6      0
        Eve     Saturday night*    1/6      1    1/6     2/3      0
        Eve     Sunday             1/2      4    1/2     1/2      0
        Eve     (hard shifts)      1/3      3    1/3     1/3      0
        Eve     (all shifts)       5/6      7    1/2     1/3      0

        """
    expect run_calendar(helpline, away, 8) == CommandResult { stdout }
  })
}

test "after two hard weeks, a hard shift stays owed" with scenarios {
  with_tool(() => {
    table = "name,Fri\nneeds,1\nhard,yes\nAnn,1/3\nBen,1/3\nCat,1/3\n"
    away = "Ann,2027-01-04,2027-07-04\n"
    stdout = """
        The shortest cycle is 3 weeks. Hard shifts are marked *.

        Week of     Fri*
        2027-01-04  Cat
        2027-01-11  Ben
        2027-01-18  Ben
        2027-01-25  Cat
        2027-02-01  Cat
        2027-02-08  Ben
        2027-02-15  Cat
        2027-02-22  Ben
        2027-03-01  Ben
        2027-03-08  Cat
        2027-03-15  Cat
        2027-03-22  Ben
        2027-03-29  Cat
        2027-04-05  Ben
        2027-04-12  Ben
        2027-04-19  Cat
        2027-04-26  Cat
        2027-05-03  Ben
        2027-05-10  Cat
        2027-05-17  Ben
        2027-05-24  Ben
        2027-05-31  Cat
        2027-06-07  Cat
        2027-06-14  Ben
        2027-06-21  Cat
        2027-06-28  Ben
        2027-07-05  Ann
        2027-07-12  Ann
        2027-07-19  Ann
        2027-07-26  Ben
        2027-08-02  Ann
        2027-08-09  Ann
        2027-08-16  Ben
        2027-08-23  Ann
        2027-08-30  Ann
        2027-09-06  Ben
        2027-09-13  Ann
        2027-09-20  Ann
        2027-09-27  Ben
        2027-10-04  Cat
        2027-10-11  Ann
        2027-10-18  Ann
        2027-10-25  Cat
        2027-11-01  Ann
        2027-11-08  Ann
        2027-11-15  Cat
        2027-11-22  Ann
        2027-11-29  Ann
        2027-12-06  Cat
        2027-12-13  Ann
        2027-12-20  Ann
        2027-12-27  Cat

        Changes from the cycle:

        Week of     Shift  Off  On
        2027-01-11  Fri*   Ann  Ben
        2027-02-01  Fri*   Ann  Cat
        2027-02-22  Fri*   Ann  Ben
        2027-03-15  Fri*   Ann  Cat
        2027-04-05  Fri*   Ann  Ben
        2027-04-26  Fri*   Ann  Cat
        2027-05-17  Fri*   Ann  Ben
        2027-06-07  Fri*   Ann  Cat
        2027-06-28  Fri*   Ann  Ben
        2027-07-05  Fri*   Ben  Ann
        2027-07-12  Fri*   Cat  Ann
        2027-08-02  Fri*   Cat  Ann
        2027-08-23  Fri*   Cat  Ann
        2027-09-13  Fri*   Cat  Ann
        2027-10-18  Fri*   Ben  Ann
        2027-11-08  Fri*   Ben  Ann
        2027-11-29  Fri*   Ben  Ann
        2027-12-20  Fri*   Ben  Ann

        How far ahead of or behind their share each person ever gets, in shifts,
        counting from week 1 to the end of any week:

        Person  Shift  Share  Turns  Ahead  Behind  Extra
        Ann     Fri*     1/3     17      0    26/3      0
        Ben     Fri*     1/3     17   13/3     1/3      0
        Cat     Fri*     1/3     18   14/3       0      0

        """
    expect run_calendar(table, away, 52) == CommandResult { stdout }
  })
}

test "after two hard weeks, a hard shift goes to the next person who's owed it" with scenarios {
  with_tool(() => {
    table = "name,Fri\nneeds,1\nhard,yes\nAnn,1/5\nBen,1/5\nCat,1/5\nDev,1/5\nEve,1/5\n"
    away = "Ann,2027-01-04,2027-06-27\nBen,2027-05-24,2027-07-11\n"
    stdout = """
        The shortest cycle is 5 weeks. Hard shifts are marked *.

        Week of     Fri*
        2027-01-04  Ben
        2027-01-11  Dev
        2027-01-18  Cat
        2027-01-25  Dev
        2027-02-01  Eve
        2027-02-08  Ben
        2027-02-15  Eve
        2027-02-22  Cat
        2027-03-01  Dev
        2027-03-08  Eve
        2027-03-15  Ben
        2027-03-22  Dev
        2027-03-29  Cat
        2027-04-05  Dev
        2027-04-12  Eve
        2027-04-19  Ben
        2027-04-26  Eve
        2027-05-03  Cat
        2027-05-10  Dev
        2027-05-17  Eve
        2027-05-24  Cat
        2027-05-31  Dev
        2027-06-07  Cat
        2027-06-14  Dev
        2027-06-21  Eve
        2027-06-28  Cat
        2027-07-05  Ann
        2027-07-12  Ann
        2027-07-19  Ben
        2027-07-26  Ann
        2027-08-02  Ben
        2027-08-09  Ann
        2027-08-16  Ann
        2027-08-23  Ben
        2027-08-30  Ann
        2027-09-06  Ben
        2027-09-13  Ann
        2027-09-20  Cat

        Changes from the cycle:

        Week of     Shift  Off  On
        2027-01-11  Fri*   Ann  Dev
        2027-02-15  Fri*   Ann  Eve
        2027-03-22  Fri*   Ann  Dev
        2027-04-26  Fri*   Ann  Eve
        2027-05-24  Fri*   Ben  Cat
        2027-05-31  Fri*   Ann  Dev
        2027-06-28  Fri*   Ben  Cat
        2027-07-12  Fri*   Cat  Ann
        2027-07-19  Fri*   Dev  Ben
        2027-07-26  Fri*   Eve  Ann
        2027-08-16  Fri*   Cat  Ann
        2027-08-23  Fri*   Dev  Ben
        2027-08-30  Fri*   Eve  Ann

        How far ahead of or behind their share each person ever gets, in shifts,
        counting from week 1 to the end of any week:

        Person  Shift  Share  Turns  Ahead  Behind  Extra
        Ann     Fri*     1/5      7      0    26/5     -1
        Ben     Fri*     1/5      8    4/5     8/5      0
        Cat     Fri*     1/5      8    9/5     2/5      0
        Dev     Fri*     1/5      8   16/5     1/5     +1
        Eve     Fri*     1/5      7      2     4/5      0

        """
    expect run_calendar(table, away, 38) == CommandResult { stdout }
  })
}

test "paying back leaves on a named stand-in whom the cycle already has on" with scenarios {
  with_tool(() => {
    away = "Dev,2027-01-11,,Ben\nAnn,2027-01-18,,Ben\nEve,2027-01-25,,Ben\n"
    stdout = """
        The shortest cycle is 3 weeks.

        Week of     Sun
        2027-01-04  Ben + Eve
        2027-01-11  Ben + Fay
        2027-01-18  Ben + Cat
        2027-01-25  Ann + Ben

        Changes from the cycle:

        Week of     Shift  Off  On
        2027-01-11  Sun    Dev  Ben
        2027-01-18  Sun    Ann  Ben
        2027-01-25  Sun    Eve  Ann

        How far ahead of or behind their share each person ever gets, in shifts,
        counting from week 1 to the end of any week:

        Person  Shift  Share  Turns  Ahead  Behind  Extra
        Ann     Sun      1/3      1      0       1      0
        Ben     Sun      1/3      4    8/3       0     +2
        Cat     Sun      1/3      1      0     2/3      0
        Dev     Sun      1/3      0      0     4/3     -1
        Eve     Sun      1/3      1    2/3     1/3     -1
        Fay     Sun      1/3      1    1/3     1/3      0

        """
    stderr =
      note("2027-01-25", "Ben isn't standing in for Eve: the cycle already has Ben on that shift")
    expect run_calendar(pairs, away, 4) == CommandResult { stdout, stderr }
  })
}
