// These tests run the real main on a simulated machine.
import server/scenarios { CommandResult, run_command, start_command, write_file }

const shares = """
    name,  Night, Sunday
    needs, 1,     2
    hard,  yes,   no
    Ann,   1/2,   1/2
    Ben,   1/2
    Cat,   ,      1
    Dev,   ,      1/2
    Eve
    """

const printout = """
    The shortest cycle is 2 weeks. Hard shifts are marked *.

    Week  Night*  Sunday
       1  Ann     Cat + Dev
       2  Ben     Ann + Cat

    How far ahead of or behind their share each person ever gets, in shifts,
    counting from week 1 to the end of any week:

    Person  Shift         Share  Turns  Ahead  Behind
    Ann     Night*          1/2      1    1/2       0
    Ann     Sunday          1/2      1      0     1/2
    Ann     (all shifts)      1      2      0       0
    Ben     Night*          1/2      1      0     1/2
    Cat     Sunday            1      2      0       0
    Dev     Sunday          1/2      1    1/2       0
    Eve     (all shifts)      0      0      0       0

    """

fn with_tool(scene: fn()) {
  scenarios.run(main, autostart: false, files: [("shares.csv", shares)], scene)
}

fn refused(stderr: Str) -> CommandResult { CommandResult { exit_code: 1, stderr } }

test "prints the cycle and everyone's drift, from a file or standard input" with scenarios {
  with_tool(() => {
    expect run_command("shares.csv") == CommandResult { stdout: printout }
    expect run_command("", input: shares) == CommandResult { stdout: printout }
    expect run_command("-", input: shares) == CommandResult { stdout: printout }
  })
}

test "a person with several hard shifts gets a total for them" with scenarios {
  with_tool(() => {
    table = ",Fri,Sat,Closed\nneeds,1,1,0\nhard,yes,yes\nAnn,1/2,1/2\nBen,1/2,1/2"
    output = run_command("", input: table).stdout
    expect output.contains("Ann     (hard shifts)      1      2      0       0\n")
    expect output.contains("Ann   Ben   -\n")
  })
}

test "in the printed rota, everyone's hard shifts come every other week" with scenarios {
  with_tool(() => {
    names = ["Ann", "Ben", "Cat", "Dev"]
    table = ",Fri,Sat\nneeds,1,1\nhard,yes,yes\n" + names.map(name => "{name},1/4,1/4").join("\n")
    output = run_command("", input: table).stdout
    weeks = output.lines()[3..7]
    for name in names {
      worked = weeks.map(week => if week.contains(name) { "on" } else { "off" }).join(" ")
      expect worked == "on off on off" or worked == "off on off on"
    }
  })
}

test "names every shift and person at fault, and prints no rota" with scenarios {
  with_tool(() => {
    table = ",Fri,Sat,Sun\nneeds,1,1,2\nAnn,1/2,2/3\nBen,1/2\nCat,,2/3\nDev,,,1"
    expect run_command("", input: table) == refused("""
        rota: Sat needs 1 person, so its shares must add up to 1, not 4/3
        rota: Sun needs 2 people, so its shares must add up to 2, not 1
        rota: Ann's shares add up to 7/6, which is more than one shift a week

        """)
  })
}

test "names the faults even if the cycle would be billions of weeks" with scenarios {
  with_tool(() => {
    expect run_command("", input: ",Fri\nneeds,1\nAnn,1/99999\nBen,1/100000\n") == refused(
      "rota: Fri needs 1 person, so its shares must add up to 1, not 199999/9999900000\n"
    )

    table = ",Fri,Sun\nneeds,1,1\nAnn,99998/99999,99999/100000\nBen,1/99999,1/100000\n"
    expect run_command("", input: table) == refused(
      "rota: Ann's shares add up to 19999600001/9999900000, which is more than one shift a week\n"
    )
  })
}

test "a share that's too fine to read is refused before anything is added up" with scenarios {
  with_tool(() => {
    problem = `Ben's share of Fri, "1/4000000000", needs a cycle of more than 3,000,000,000 weeks`
    expect run_command("", input: ",Fri\nneeds,1\nAnn,1/2\nBen,1/4000000000")
      == refused("rota: line 4: {problem}\n")
  })
}

test "refuses a bad cell, and a cycle of billions of weeks" with scenarios {
  with_tool(() => {
    expect run_command("", input: ",Sun\nneeds,2\nAnn,2")
      == refused("rota: line 3: Ann's share of Sun, \"2\", is more than every week\n")
    table = ",Sun\nneeds,2\nAnn,1/99999\nBen,1/100000\nCat,99998/99999\nDev,99999/100000"
    expect run_command("", input: table) == refused(
      "rota: Ben's share of Sun takes the cycle past 100,000 weeks: use simpler fractions\n"
    )
  })
}

test "a name that looks like one of the printout's marks is refused" with scenarios {
  with_tool(() => {
    expect run_command("", input: ",Fri,Sunday*\nneeds,1,1\nAnn,1,\nBen,,1\n")
      == refused("rota: line 1: \"Sunday*\" can't end in *: the \"hard\" row marks hard shifts\n")
    expect run_command("", input: ",(all shifts)\nneeds,1\nAnn,1\n")
      == refused("rota: line 1: \"(all shifts)\" would look like one of the printout's totals\n")
    expect run_command("", input: ",Fri,Sun\nneeds,1,1\nAnn + Ben,1,\nCat,,1\n") == refused(
      "rota: line 3: \"Ann + Ben\" would look like two people, since the rota joins names with +\n"
    )
    expect run_command("", input: ",Fri\nneeds,1\n-,1\n")
      == refused("rota: line 3: \"-\" would look like a shift with nobody on it\n")
  })
}

test "other names with marks in them are printed as typed" with scenarios {
  with_tool(() => {
    table = ",5* desk,Sun\nneeds,1,2\nhard,no,yes\nAnn & Ben,,1\nJo+,1,\nO’Neil,,1\n"
    stdout = """
        The shortest cycle is 1 week. Hard shifts are marked *.

        Week  5* desk  Sun*
           1  Jo+      Ann & Ben + O’Neil

        How far ahead of or behind their share each person ever gets, in shifts,
        counting from week 1 to the end of any week:

        Person     Shift    Share  Turns  Ahead  Behind
        Ann & Ben  Sun*         1      1      0       0
        Jo+        5* desk      1      1      0       0
        O’Neil     Sun*         1      1      0       0

        """
    expect run_command("", input: table) == CommandResult { stdout }
  })
}

test "a cycle of over 100,000 weeks is refused, with no note" with scenarios {
  with_tool(() => {
    too_long = "takes the cycle past 100,000 weeks: use simpler fractions"
    expect run_command("", input: ",Fri\nneeds,1\nAnn,1/100001\nBen,100000/100001\n")
      == refused("rota: Ann's share of Fri {too_long}\n")
    expect run_command("", input: ",Fri\nneeds,1\nAnn,1/3000000000\nBen,2999999999/3000000000\n")
      == refused("rota: Ann's share of Fri {too_long}\n")

    table = ",Fri,Sun\nneeds,1,1\nAnn,1/400,\nBen,399/400,\nCat,,1/251\nDev,,250/251\n"
    expect run_command("", input: table) == refused("rota: Cat's share of Sun {too_long}\n")
  })
}

test "a cycle of over ten years is printed, with a note" with scenarios {
  with_tool(() => {
    run = run_command("", input: ",Sun\nneeds,1\nAnn,1/521\nBen,520/521")
    expect run.exit_code == 0 and run.stdout.starts_with("The shortest cycle is 521 weeks.\n")
    expect run.stderr.starts_with("rota: note: these shares need a cycle of 521 weeks;")
    expect run_command("", input: ",Sun\nneeds,1\nAnn,1/521")
      == refused("rota: Sun needs 1 person, so its shares must add up to 1, not 1/521\n")
  })
}

test "a cycle of ten years gets no note" with scenarios {
  with_tool(() => {
    run = run_command("", input: ",Sun\nneeds,1\nAnn,1/520\nBen,519/520")
    expect run.exit_code == 0 and run.stderr == ""
  })
}

test "input that can't be read exits with 2" with scenarios {
  with_tool(() => {
    expect run_command("x")
      == CommandResult { exit_code: 2, stderr: "rota: \"x\": no such file or folder\n" }
    write_file("binary", [u8(255)])
    expect run_command("binary")
      == CommandResult { exit_code: 2, stderr: "rota: the table has to be saved as CSV in UTF-8\n" }
  })
}

test "a reader that goes away ends the tool with 141" with scenarios {
  with_tool(() => {
    process = start_command("shares.csv")
    process.close_output()
    expect process.wait_for_exit(1m) == 141
  })
}

const halves = "name,Fri\nneeds,1\nhard,no\nAnn,1/2\nBen,1/2\n"

test "a calendar repeats the cycle from any day, and can stop partway through it" with scenarios {
  with_tool(() => {
    write_file("table.csv", "name,Fri,Sun\nneeds,1,0\nhard,yes,no\nAnn,1/3,\nBen,2/3,\n")
    stdout = """
        The shortest cycle is 3 weeks. Hard shifts are marked *.

        Week of     Fri*  Sun
        2028-02-16  Ben   -
        2028-02-23  Ann   -
        2028-03-01  Ben   -
        2028-03-08  Ben   -

        No changes from the cycle.

        How far ahead of or behind their share each person ever gets, in shifts,
        counting from week 1 to the end of any week:

        Person  Shift  Share  Turns  Ahead  Behind  Extra
        Ann     Fri*     1/3      1    1/3     1/3      0
        Ben     Fri*     2/3      3    1/3     1/3      0

        """
    expect run_command("table.csv --from 2028-02-16 --weeks 4") == CommandResult { stdout }
  })
}

test "a missing or bad option exits with 2, and is named" with scenarios {
  with_tool(() => {
    for (options, problem) in [
      ("--from 2027-01-04", "--from needs --weeks"),
      ("--weeks 2", "--weeks needs --from"),
      ("--away away.csv", "--away needs --from and --weeks"),
      ("--weeks 2 --away away.csv", "--weeks needs --from"),
      ("--from 2027-02-29 --weeks 2", "--from 2027-02-29 isn't a date"),
      ("--from 2027-1-4 --weeks 2", "--from 2027-1-4 isn't a date"),
      ("--from 2027-01-04 --weeks 0", "--weeks"),
      ("--from 2027-01-04 --weeks 521", "--weeks"),
      ("--from 2027-01-04 --weeks two", "--weeks"),
      ("--from 9999-12-26 --weeks 1", "past 9999-12-31"),
    ] {
      run = run_command(options, input: halves)
      expect run.exit_code == 2 and run.stdout == "" and run.stderr.lines()[0].contains(problem)
    }

    expect run_command("--from 9999-12-25 --weeks 1", input: halves).exit_code == 0
    expect run_command("--from 2027-01-04 --weeks 520", input: halves).exit_code == 0
  })
}

test "an option that's given twice exits with 2, and is named" with scenarios {
  with_tool(() => {
    write_file("a.csv", "Ben,2027-01-04\n")
    write_file("b.csv", "Cat,2027-01-11\n")
    for (again, name) in [
      ("--away b.csv", "--away"),
      ("--away=a.csv", "--away"),
      ("--from 2027-01-11", "--from"),
      ("--from 2027-01-04", "--from"),
      ("--weeks 3", "--weeks"),
      ("--weeks=2", "--weeks"),
    ] {
      run = run_command("shares.csv --from 2027-01-04 --weeks 2 --away a.csv {again}")
      expect run.exit_code == 2 and run.stdout == ""
      expect run.stderr.lines()[0].contains("{name} was given twice")
    }
  })
}

fn run_calendar(table: Str, away: Str, weeks: Int) -> CommandResult {
  write_file("table.csv", table)
  write_file("away.csv", away)
  run_command("table.csv --from 2027-01-04 --weeks {weeks} --away away.csv")
}

test "each shift that changes is listed, with everyone who's off and on" with scenarios {
  with_tool(() => {
    table = ",Sun\nneeds,2\nhard,yes\nAnn,1/2\nBen,1/2\nCat,1/2\nDev,1/2"
    output = run_calendar(table, "Ann, 2027-01-04\nDev, 2027-01-05", 1).stdout
    expect output.contains("\n2027-01-04  Sun*   Ann + Dev  Ben + Cat\n")
    expect output.contains("\nAnn     Sun*     1/2      0      0     1/2     -1\n")
    expect output.contains("\nBen     Sun*     1/2      1    1/2       0     +1\n")
  })
}

test "each week that can't be filled gets a line, with the shifts that compete" with scenarios {
  with_tool(() => {
    table =
      "name,Fri,Sat,Sun\nneeds,1,1,1\nhard,no,no,no\nAnn,1/2,,\nBen,1/2,1/2,\nCat,,1/2,\nDev,,,1\n"
    away = "Ann, 2027-01-11, 2027-01-17\nCat, 2027-01-13\n"
    second = "rota: the week of 2027-01-11 has too few people for Fri, Sat\n"
    expect run_calendar(table, away, 3) == refused(second)
    expect run_calendar(table, away + "Dev, 2027-01-18\nDev, 2027-01-04", 3) == refused(
      "rota: the week of 2027-01-04 has too few people for Sun\n{second}"
        + "rota: the week of 2027-01-18 has too few people for Sun\n"
    )
  })
}

test "the table is refused first, then the away file, then a week, with no note" with scenarios {
  with_tool(() => {
    expect run_calendar(halves, "Ben, 2027-01-11\nAnne, 2027-01-04\n", 2)
      == refused("rota: away.csv: line 2: \"Anne\" isn't a person in the table\n")

    both = "Ann, 2027-01-04\nBen, 2027-01-04\n"
    expect run_calendar(",Sun\nneeds,1\nAnn,1/2\nBen", both + "Anne", 1)
      == refused("rota: Sun needs 1 person, so its shares must add up to 1, not 1/2\n")
    expect run_calendar(",Sun\nneeds,1\nAnn,1/100001\nBen,100000/100001", both + "Anne", 1)
      == refused(
        "rota: Ann's share of Sun takes the cycle past 100,000 weeks: use simpler fractions\n"
      )

    long = ",Sun\nneeds,1\nAnn,1/521\nBen,520/521"
    expect run_calendar(long, both + "Ann", 1)
      == refused("rota: away.csv: line 3: Ann's first day is missing\n")
    expect run_calendar(long, both, 1)
      == refused("rota: the week of 2027-01-04 has too few people for Sun\n")
    expect run_calendar(long, "", 1).stderr.starts_with("rota: note: these shares need a cycle")
  })
}

test "an away file that can't be read exits with 2, even if the table is bad" with scenarios {
  with_tool(() => {
    command = "--from 2027-01-04 --weeks 1 --away x"
    expect run_command(command, input: "bad")
      == CommandResult { exit_code: 2, stderr: "rota: \"x\": no such file or folder\n" }
    write_file("x", [u8(255)])
    expect run_command(command, input: "bad")
      == CommandResult { exit_code: 2, stderr: "rota: \"x\": it isn't UTF-8 text\n" }
  })
}

test "a day away is covered, and paid back" with scenarios {
  with_tool(() => {
    away = "ann, 2027-01-10\n\nBen, 2026-12-20, 2027-01-03\n"
    stdout = """
        The shortest cycle is 2 weeks.

        Week of     Fri
        2027-01-04  Ben
        2027-01-11  Ann
        2027-01-18  Ann
        2027-01-25  Ben

        Changes from the cycle:

        Week of     Shift  Off  On
        2027-01-04  Fri    Ann  Ben
        2027-01-11  Fri    Ben  Ann

        How far ahead of or behind their share each person ever gets, in shifts,
        counting from week 1 to the end of any week:

        Person  Shift  Share  Turns  Ahead  Behind  Extra
        Ann     Fri      1/2      2    1/2     1/2      0
        Ben     Fri      1/2      2    1/2     1/2      0

        """
    expect run_calendar(halves, away, 4) == CommandResult { stdout }
  })
}

test "someone moves between shifts to cover, and both shifts are paid back" with scenarios {
  with_tool(() => {
    table = "name,Fri,Sun\nneeds,1,1\nhard,no,no\nAnn,1/2,\nBen,1/2,1/2\nCat,,1/2\n"
    away = "Ann, 2027-01-04, 2027-01-17\n"
    stdout = """
        The shortest cycle is 2 weeks.

        Week of     Fri  Sun
        2027-01-04  Ben  Cat
        2027-01-11  Ben  Cat
        2027-01-18  Ann  Ben
        2027-01-25  Ann  Ben

        Changes from the cycle:

        Week of     Shift  Off  On
        2027-01-04  Fri    Ann  Ben
        2027-01-04  Sun    Ben  Cat
        2027-01-25  Fri    Ben  Ann
        2027-01-25  Sun    Cat  Ben

        How far ahead of or behind their share each person ever gets, in shifts,
        counting from week 1 to the end of any week:

        Person  Shift         Share  Turns  Ahead  Behind  Extra
        Ann     Fri             1/2      2      0       1      0
        Ben     Fri             1/2      2      1       0      0
        Ben     Sun             1/2      2      0       1      0
        Ben     (all shifts)      1      4      0       0      0
        Cat     Sun             1/2      2      1       0      0

        """
    expect run_calendar(table, away, 4) == CommandResult { stdout }
  })
}

test "cover avoids hard shifts two weeks running, and paying back outranks the spread"
    with scenarios {
  with_tool(() => {
    table = "name,Fri\nneeds,1\nhard,yes\nAnn,1/4\nBen,1/4\nCat,1/4\nDev,1/4\n"
    away = "Ann, 2027-01-11\n"
    stdout = """
        The shortest cycle is 4 weeks. Hard shifts are marked *.

        Week of     Fri*
        2027-01-04  Dev
        2027-01-11  Cat
        2027-01-18  Ben
        2027-01-25  Ann
        2027-02-01  Dev
        2027-02-08  Ann
        2027-02-15  Ben
        2027-02-22  Cat

        Changes from the cycle:

        Week of     Shift  Off  On
        2027-01-11  Fri*   Ann  Cat
        2027-01-25  Fri*   Cat  Ann

        How far ahead of or behind their share each person ever gets, in shifts,
        counting from week 1 to the end of any week:

        Person  Shift  Share  Turns  Ahead  Behind  Extra
        Ann     Fri*     1/4      2    1/2     3/4      0
        Ben     Fri*     1/4      2    1/4     1/2      0
        Cat     Fri*     1/4      2    1/2     3/4      0
        Dev     Fri*     1/4      2    3/4       0      0

        """
    expect run_calendar(table, away, 8) == CommandResult { stdout }
  })
}

const helpline = """
    name,Friday night,Saturday night,Sunday
    needs,1,1,2
    hard,yes,yes,no
    Ann,1/3,,1/2
    Ben,1/3,1/6,1/3
    Cat,1/6,1/3,1/6
    Dev,,1/3,1/2
    Eve,1/6,1/6,1/2
    """

test "a calendar can end with turns owed" with scenarios {
  with_tool(() => {
    away = "Ben, 2027-01-04, 2027-01-06\nCat, 2027-01-16, 2027-01-19\n"
    stdout = """
        The shortest cycle is 6 weeks. Hard shifts are marked *.

        Week of     Friday night*  Saturday night*  Sunday
        2027-01-04  Cat            Dev              Ann + Eve
        2027-01-11  Eve            Ben              Ann + Dev
        2027-01-18  Ann            Ben              Dev + Eve
        2027-01-25  Cat            Dev              Ann + Ben
        2027-02-01  Ben            Eve              Cat + Dev
        2027-02-08  Ann            Cat              Ben + Eve
        2027-02-15  Ben            Dev              Ann + Eve
        2027-02-22  Eve            Cat              Ben + Dev

        Changes from the cycle:

        Week of     Shift            Off  On
        2027-01-04  Friday night*    Ben  Cat
        2027-01-11  Saturday night*  Cat  Ben
        2027-01-11  Sunday           Ben  Ann
        2027-01-18  Sunday           Cat  Dev
        2027-02-01  Sunday           Ann  Cat
        2027-02-08  Sunday           Dev  Ben

        How far ahead of or behind their share each person ever gets, in shifts,
        counting from week 1 to the end of any week:

        Person  Shift            Share  Turns  Ahead  Behind  Extra
        Ann     Friday night*      1/3      2      0     2/3      0
        Ann     Sunday             1/2      4      1       0      0
        Ann     (all shifts)       5/6      6    2/3     2/3      0
        Ben     Friday night*      1/3      2      0     4/3     -1
        Ben     Saturday night*    1/6      2    3/2     1/6     +1
        Ben     Sunday             1/3      3    1/3       1      0
        Ben     (hard shifts)      1/2      4    1/2     1/2      0
        Ben     (all shifts)       5/6      7    1/3     5/6      0
        Cat     Friday night*      1/6      2    4/3       0     +1
        Cat     Saturday night*    1/3      2      0     5/3     -1
        Cat     Sunday             1/6      1    1/6     2/3      0
        Cat     (hard shifts)      1/2      4    1/2     1/2      0
        Cat     (all shifts)       2/3      5    1/3       1      0
        Dev     Saturday night*    1/3      3    2/3       0      0
        Dev     Sunday             1/2      4    1/2     1/2      0
        Dev     (all shifts)       5/6      7    5/6       0      0
        Eve     Friday night*      1/6      2    2/3     1/6      0
        Eve     Saturday night*    1/6      1    1/6     2/3      0
        Eve     Sunday             1/2      4    1/2     1/2      0
        Eve     (hard shifts)      1/3      3    1/3     1/3      0
        Eve     (all shifts)       5/6      7    1/2     1/3      0

        """
    expect run_calendar(helpline, away, 8) == CommandResult { stdout }
  })
}

test "after two hard weeks, a hard shift stays owed" with scenarios {
  with_tool(() => {
    table = "name,Fri\nneeds,1\nhard,yes\nAnn,1/3\nBen,1/3\nCat,1/3\n"
    away = "Ann,2027-01-04,2027-07-04\n"
    stdout = """
        The shortest cycle is 3 weeks. Hard shifts are marked *.

        Week of     Fri*
        2027-01-04  Cat
        2027-01-11  Ben
        2027-01-18  Ben
        2027-01-25  Cat
        2027-02-01  Cat
        2027-02-08  Ben
        2027-02-15  Cat
        2027-02-22  Ben
        2027-03-01  Ben
        2027-03-08  Cat
        2027-03-15  Cat
        2027-03-22  Ben
        2027-03-29  Cat
        2027-04-05  Ben
        2027-04-12  Ben
        2027-04-19  Cat
        2027-04-26  Cat
        2027-05-03  Ben
        2027-05-10  Cat
        2027-05-17  Ben
        2027-05-24  Ben
        2027-05-31  Cat
        2027-06-07  Cat
        2027-06-14  Ben
        2027-06-21  Cat
        2027-06-28  Ben
        2027-07-05  Ann
        2027-07-12  Ann
        2027-07-19  Ann
        2027-07-26  Ben
        2027-08-02  Ann
        2027-08-09  Ann
        2027-08-16  Ben
        2027-08-23  Ann
        2027-08-30  Ann
        2027-09-06  Ben
        2027-09-13  Ann
        2027-09-20  Ann
        2027-09-27  Ben
        2027-10-04  Cat
        2027-10-11  Ann
        2027-10-18  Ann
        2027-10-25  Cat
        2027-11-01  Ann
        2027-11-08  Ann
        2027-11-15  Cat
        2027-11-22  Ann
        2027-11-29  Ann
        2027-12-06  Cat
        2027-12-13  Ann
        2027-12-20  Ann
        2027-12-27  Cat

        Changes from the cycle:

        Week of     Shift  Off  On
        2027-01-11  Fri*   Ann  Ben
        2027-02-01  Fri*   Ann  Cat
        2027-02-22  Fri*   Ann  Ben
        2027-03-15  Fri*   Ann  Cat
        2027-04-05  Fri*   Ann  Ben
        2027-04-26  Fri*   Ann  Cat
        2027-05-17  Fri*   Ann  Ben
        2027-06-07  Fri*   Ann  Cat
        2027-06-28  Fri*   Ann  Ben
        2027-07-05  Fri*   Ben  Ann
        2027-07-12  Fri*   Cat  Ann
        2027-08-02  Fri*   Cat  Ann
        2027-08-23  Fri*   Cat  Ann
        2027-09-13  Fri*   Cat  Ann
        2027-10-18  Fri*   Ben  Ann
        2027-11-08  Fri*   Ben  Ann
        2027-11-29  Fri*   Ben  Ann
        2027-12-20  Fri*   Ben  Ann

        How far ahead of or behind their share each person ever gets, in shifts,
        counting from week 1 to the end of any week:

        Person  Shift  Share  Turns  Ahead  Behind  Extra
        Ann     Fri*     1/3     17      0    26/3      0
        Ben     Fri*     1/3     17   13/3     1/3      0
        Cat     Fri*     1/3     18   14/3       0      0

        """
    expect run_calendar(table, away, 52) == CommandResult { stdout }
  })
}

test "after two hard weeks, a hard shift goes to the next person who's owed it" with scenarios {
  with_tool(() => {
    table = "name,Fri\nneeds,1\nhard,yes\nAnn,1/5\nBen,1/5\nCat,1/5\nDev,1/5\nEve,1/5\n"
    away = "Ann,2027-01-04,2027-06-27\nBen,2027-05-24,2027-07-11\n"
    stdout = """
        The shortest cycle is 5 weeks. Hard shifts are marked *.

        Week of     Fri*
        2027-01-04  Ben
        2027-01-11  Dev
        2027-01-18  Cat
        2027-01-25  Dev
        2027-02-01  Eve
        2027-02-08  Ben
        2027-02-15  Eve
        2027-02-22  Cat
        2027-03-01  Dev
        2027-03-08  Eve
        2027-03-15  Ben
        2027-03-22  Dev
        2027-03-29  Cat
        2027-04-05  Dev
        2027-04-12  Eve
        2027-04-19  Ben
        2027-04-26  Eve
        2027-05-03  Cat
        2027-05-10  Dev
        2027-05-17  Eve
        2027-05-24  Cat
        2027-05-31  Dev
        2027-06-07  Cat
        2027-06-14  Dev
        2027-06-21  Eve
        2027-06-28  Cat
        2027-07-05  Ann
        2027-07-12  Ann
        2027-07-19  Ben
        2027-07-26  Ann
        2027-08-02  Ben
        2027-08-09  Ann
        2027-08-16  Ann
        2027-08-23  Ben
        2027-08-30  Ann
        2027-09-06  Ben
        2027-09-13  Ann
        2027-09-20  Cat

        Changes from the cycle:

        Week of     Shift  Off  On
        2027-01-11  Fri*   Ann  Dev
        2027-02-15  Fri*   Ann  Eve
        2027-03-22  Fri*   Ann  Dev
        2027-04-26  Fri*   Ann  Eve
        2027-05-24  Fri*   Ben  Cat
        2027-05-31  Fri*   Ann  Dev
        2027-06-28  Fri*   Ben  Cat
        2027-07-12  Fri*   Cat  Ann
        2027-07-19  Fri*   Dev  Ben
        2027-07-26  Fri*   Eve  Ann
        2027-08-16  Fri*   Cat  Ann
        2027-08-23  Fri*   Dev  Ben
        2027-08-30  Fri*   Eve  Ann

        How far ahead of or behind their share each person ever gets, in shifts,
        counting from week 1 to the end of any week:

        Person  Shift  Share  Turns  Ahead  Behind  Extra
        Ann     Fri*     1/5      7      0    26/5     -1
        Ben     Fri*     1/5      8    4/5     8/5      0
        Cat     Fri*     1/5      8    9/5     2/5      0
        Dev     Fri*     1/5      8   16/5     1/5     +1
        Eve     Fri*     1/5      7      2     4/5      0

        """
    expect run_calendar(table, away, 38) == CommandResult { stdout }
  })
}

const quarters = "name,Fri\nneeds,1\nhard,yes\nAnn,1/4\nBen,1/4\nCat,1/4\nDev,1/4\n"

test "a named stand-in takes the shift, and is paid back" with scenarios {
  with_tool(() => {
    away = "Ann, 2027-01-11, , ben\n"
    stdout = """
        The shortest cycle is 4 weeks. Hard shifts are marked *.

        Week of     Fri*
        2027-01-04  Dev
        2027-01-11  Ben
        2027-01-18  Ann
        2027-01-25  Cat
        2027-02-01  Dev
        2027-02-08  Ann
        2027-02-15  Ben
        2027-02-22  Cat

        Changes from the cycle:

        Week of     Shift  Off  On
        2027-01-11  Fri*   Ann  Ben
        2027-01-18  Fri*   Ben  Ann

        How far ahead of or behind their share each person ever gets, in shifts,
        counting from week 1 to the end of any week:

        Person  Shift  Share  Turns  Ahead  Behind  Extra
        Ann     Fri*     1/4      2    1/2     1/2      0
        Ben     Fri*     1/4      2    1/2     1/2      0
        Cat     Fri*     1/4      2      0     3/4      0
        Dev     Fri*     1/4      2    3/4       0      0

        """
    expect run_calendar(quarters, away, 8) == CommandResult { stdout }
  })
}

test "a named stand-in takes each shift of a long spell, however far ahead they get"
    with scenarios {
  with_tool(() => {
    away = "Ann, 2027-01-11, 2027-02-14, Dev\n"
    stdout = """
        The shortest cycle is 4 weeks. Hard shifts are marked *.

        Week of     Fri*
        2027-01-04  Dev
        2027-01-11  Dev
        2027-01-18  Ben
        2027-01-25  Cat
        2027-02-01  Dev
        2027-02-08  Dev
        2027-02-15  Ben
        2027-02-22  Cat

        Changes from the cycle:

        Week of     Shift  Off  On
        2027-01-11  Fri*   Ann  Dev
        2027-02-08  Fri*   Ann  Dev

        How far ahead of or behind their share each person ever gets, in shifts,
        counting from week 1 to the end of any week:

        Person  Shift  Share  Turns  Ahead  Behind  Extra
        Ann     Fri*     1/4      0      0       2     -2
        Ben     Fri*     1/4      2    1/4     1/2      0
        Cat     Fri*     1/4      2      0     3/4      0
        Dev     Fri*     1/4      4    5/2       0     +2

        """
    expect run_calendar(quarters, away, 8) == CommandResult { stdout }
  })
}

fn note(day: Str, what: Str) -> Text { "rota: note: in the week of {day}, {what}\n" }

test "only the first row that names a stand-in for a week counts" with scenarios {
  with_tool(() => {
    away = "Ann, 2027-01-11, 2027-01-12,\nAnn, 2027-01-16, , Dev\nAnn, 2027-01-13, , Ben\n"
    stdout = """
        The shortest cycle is 4 weeks. Hard shifts are marked *.

        Week of     Fri*
        2027-01-04  Dev
        2027-01-11  Dev
        2027-01-18  Ben
        2027-01-25  Cat

        Changes from the cycle:

        Week of     Shift  Off  On
        2027-01-11  Fri*   Ann  Dev

        How far ahead of or behind their share each person ever gets, in shifts,
        counting from week 1 to the end of any week:

        Person  Shift  Share  Turns  Ahead  Behind  Extra
        Ann     Fri*     1/4      0      0       1     -1
        Ben     Fri*     1/4      1    1/4     1/2      0
        Cat     Fri*     1/4      1      0     3/4      0
        Dev     Fri*     1/4      2    3/2       0     +1

        """
    stderr = note("2027-01-11", "Ben isn't standing in for Ann: an earlier row names Dev")
    expect run_calendar(quarters, away, 4) == CommandResult { stdout, stderr }
  })
}

test "a name does nothing in a week with no shift to take" with scenarios {
  with_tool(() => {
    away = "Ann, 2027-01-18, , Dev\nAnn, 2027-01-11\n"
    stdout = """
        The shortest cycle is 4 weeks. Hard shifts are marked *.

        Week of     Fri*
        2027-01-04  Dev
        2027-01-11  Cat
        2027-01-18  Ben
        2027-01-25  Ann

        Changes from the cycle:

        Week of     Shift  Off  On
        2027-01-11  Fri*   Ann  Cat
        2027-01-25  Fri*   Cat  Ann

        How far ahead of or behind their share each person ever gets, in shifts,
        counting from week 1 to the end of any week:

        Person  Shift  Share  Turns  Ahead  Behind  Extra
        Ann     Fri*     1/4      1      0     3/4      0
        Ben     Fri*     1/4      1    1/4     1/2      0
        Cat     Fri*     1/4      1    1/2     1/4      0
        Dev     Fri*     1/4      1    3/4       0      0

        """
    stderr = note("2027-01-18", "Dev isn't standing in for Ann: the cycle gives Ann no shift then")
    expect run_calendar(quarters, away, 4) == CommandResult { stdout, stderr }
  })
}

const pairs = "name,Sun\nneeds,2\nhard,no\nAnn,1/3\nBen,1/3\nCat,1/3\nDev,1/3\nEve,1/3\nFay,1/3\n"

test "the rest of a shift is covered around a named stand-in" with scenarios {
  with_tool(() => {
    away = "Ben, 2027-01-04\nEve, 2027-01-05, 2027-01-07, Fay\n"
    stdout = """
        The shortest cycle is 3 weeks.

        Week of     Sun
        2027-01-04  Ann + Fay
        2027-01-11  Ben + Dev
        2027-01-18  Cat + Eve

        Changes from the cycle:

        Week of     Shift  Off        On
        2027-01-04  Sun    Ben + Eve  Ann + Fay
        2027-01-11  Sun    Fay        Ben
        2027-01-18  Sun    Ann        Eve

        How far ahead of or behind their share each person ever gets, in shifts,
        counting from week 1 to the end of any week:

        Person  Shift  Share  Turns  Ahead  Behind  Extra
        Ann     Sun      1/3      1    2/3       0      0
        Ben     Sun      1/3      1    1/3     1/3      0
        Cat     Sun      1/3      1      0     2/3      0
        Dev     Sun      1/3      1    1/3     1/3      0
        Eve     Sun      1/3      1      0     2/3      0
        Fay     Sun      1/3      1    2/3       0      0

        """
    expect run_calendar(pairs, away, 3) == CommandResult { stdout }
  })
}

test "a name that's passed over gets a note" with scenarios {
  with_tool(() => {
    stdout = """
        The shortest cycle is 6 weeks. Hard shifts are marked *.

        Week of     Friday night*  Saturday night*  Sunday
        2027-01-04  Cat            Dev              Ann + Eve

        Changes from the cycle:

        Week of     Shift          Off  On
        2027-01-04  Friday night*  Ben  Cat

        How far ahead of or behind their share each person ever gets, in shifts,
        counting from week 1 to the end of any week:

        Person  Shift            Share  Turns  Ahead  Behind  Extra
        Ann     Friday night*      1/3      0      0     1/3      0
        Ann     Sunday             1/2      1    1/2       0      0
        Ann     (all shifts)       5/6      1    1/6       0      0
        Ben     Friday night*      1/3      0      0     1/3     -1
        Ben     Saturday night*    1/6      0      0     1/6      0
        Ben     Sunday             1/3      0      0     1/3      0
        Ben     (hard shifts)      1/2      0      0     1/2     -1
        Ben     (all shifts)       5/6      0      0     5/6     -1
        Cat     Friday night*      1/6      1    5/6       0     +1
        Cat     Saturday night*    1/3      0      0     1/3      0
        Cat     Sunday             1/6      0      0     1/6      0
        Cat     (hard shifts)      1/2      1    1/2       0     +1
        Cat     (all shifts)       2/3      1    1/3       0     +1
        Dev     Saturday night*    1/3      1    2/3       0      0
        Dev     Sunday             1/2      0      0     1/2      0
        Dev     (all shifts)       5/6      1    1/6       0      0
        Eve     Friday night*      1/6      0      0     1/6      0
        Eve     Saturday night*    1/6      0      0     1/6      0
        Eve     Sunday             1/2      1    1/2       0      0
        Eve     (hard shifts)      1/3      0      0     1/3      0
        Eve     (all shifts)       5/6      1    1/6       0      0

        """
    stderr = note("2027-01-04", "Dev isn't standing in for Ben: Dev has no share of that shift")
    expect run_calendar(helpline, "Ben,2027-01-04,,Dev\n", 1) == CommandResult { stdout, stderr }
  })
}

test "a name for a turn that only came from paying back gets a note" with scenarios {
  with_tool(() => {
    away = "Ann,2027-01-18,,Ben\nAnn,2027-01-25,,Fay\n"
    stdout = """
        The shortest cycle is 3 weeks.

        Week of     Sun
        2027-01-04  Ben + Eve
        2027-01-11  Dev + Fay
        2027-01-18  Ben + Cat
        2027-01-25  Ben + Eve

        Changes from the cycle:

        Week of     Shift  Off  On
        2027-01-18  Sun    Ann  Ben

        How far ahead of or behind their share each person ever gets, in shifts,
        counting from week 1 to the end of any week:

        Person  Shift  Share  Turns  Ahead  Behind  Extra
        Ann     Sun      1/3      0      0     4/3     -1
        Ben     Sun      1/3      3    5/3       0     +1
        Cat     Sun      1/3      1      0     2/3      0
        Dev     Sun      1/3      1    1/3     1/3      0
        Eve     Sun      1/3      2    2/3       0      0
        Fay     Sun      1/3      1    1/3     1/3      0

        """
    stderr = note("2027-01-25", "Fay isn't standing in for Ann: the cycle gives Ann no shift then")
    expect run_calendar(pairs, away, 4) == CommandResult { stdout, stderr }
  })
}

test "paying back leaves on a named stand-in whom the cycle already has on" with scenarios {
  with_tool(() => {
    away = "Dev,2027-01-11,,Ben\nAnn,2027-01-18,,Ben\nEve,2027-01-25,,Ben\n"
    stdout = """
        The shortest cycle is 3 weeks.

        Week of     Sun
        2027-01-04  Ben + Eve
        2027-01-11  Ben + Fay
        2027-01-18  Ben + Cat
        2027-01-25  Ann + Ben

        Changes from the cycle:

        Week of     Shift  Off  On
        2027-01-11  Sun    Dev  Ben
        2027-01-18  Sun    Ann  Ben
        2027-01-25  Sun    Eve  Ann

        How far ahead of or behind their share each person ever gets, in shifts,
        counting from week 1 to the end of any week:

        Person  Shift  Share  Turns  Ahead  Behind  Extra
        Ann     Sun      1/3      1      0       1      0
        Ben     Sun      1/3      4    8/3       0     +2
        Cat     Sun      1/3      1      0     2/3      0
        Dev     Sun      1/3      0      0     4/3     -1
        Eve     Sun      1/3      1    2/3     1/3     -1
        Fay     Sun      1/3      1    1/3     1/3      0

        """
    stderr =
      note("2027-01-25", "Ben isn't standing in for Eve: the cycle already has Ben on that shift")
    expect run_calendar(pairs, away, 4) == CommandResult { stdout, stderr }
  })
}

// The cycle of `pairs` is Ben + Eve, then Dev + Fay, then Ann + Cat.
test "notes go by week and then by row, with one for each pair" with scenarios {
  with_tool(() => {
    away = """
        Dev, 2027-01-04, 2027-02-01, Fay
        Eve, 2027-01-04, , Cat
        Ben, 2027-01-04, , Cat
        Ben, 2027-01-05, , Cat
        Eve, 2027-01-05, , Cat
        Eve, 2027-01-06, , Ann
        Cat, 2027-01-18, , Ann
        Ann, 2027-01-18, , Cat
        """
    expect run_calendar(pairs, away, 5).stderr
      == [
        note("2027-01-04", "Cat isn't standing in for Ben: Cat is taking Eve's place"),
        note(
          "2027-01-04",
          "Ann isn't standing in for Eve: an earlier row names Cat, though Ann is on that shift anyway",
        ),
        note(
          "2027-01-11",
          "Fay isn't standing in for Dev: the cycle already has Fay on that shift",
        ),
        note("2027-01-18", "Ann isn't standing in for Cat: Ann is away too"),
        note("2027-01-18", "Cat isn't standing in for Ann: Cat is away too"),
        note(
          "2027-02-01",
          "Fay isn't standing in for Dev: the cycle already has Fay on that shift",
        ),
      ].join("")
  })
}

test "only a row's weeks in the calendar count toward its notes" with scenarios {
  with_tool(() => {
    away = "Ann, 2026-12-01, 2027-02-01, Ben\nCat, 2026-12-01, , Dev\nCat, 2027-01-25, , Dev"
    expect run_calendar(pairs, away, 2).stderr
      == note("2027-01-04", "Ben isn't standing in for Ann: the cycle gives Ann no shift then")
    expect run_calendar(pairs, away, 3).stderr == ""
  })
}

test "a stand-in who can't be spared gets a note, but a refusal gets none" with scenarios {
  with_tool(() => {
    table = ",Fri,Sun\nneeds,1,1\nAnn,1/2,1/2\nBen,1/4,1/2\nCat,1/4"
    run = run_calendar(table, "Ann, 2027-01-04, 2027-01-31, Ben", 4)
    expect run.exit_code == 0
    expect run.stderr.count("Ben isn't standing in for Ann: Ben is needed on another shift\n") == 2
    expect run_calendar(table, "Ann, 2027-01-04, 2027-01-31, Ben\nCat, 2027-01-25", 4)
      == refused("rota: the week of 2027-01-25 has too few people for Fri, Sun\n")
  })
}

test "a bad stand-in or a fifth cell is refused, even outside the calendar" with scenarios {
  with_tool(() => {
    expect run_calendar(quarters, "Ann, 2027-01-11, , Benn\n", 4)
      == refused("rota: away.csv: line 1: Ann's stand-in, \"Benn\", isn't a person in the table\n")
    expect run_calendar(quarters, "Ann, 2027-01-11, , Ben\nCat, 2028-06-05, , CAT\n", 4)
      == refused("rota: away.csv: line 2: Cat's stand-in, \"CAT\", is the person who's away\n")
    expect run_calendar(quarters, "Ann, 2027-01-11, , Ben, Dev\n", 4)
      == refused("rota: away.csv: line 1: there's a cell after Ann's stand-in, \"Dev\"\n")
  })
}

test "the help shows the stand-in's cell" with scenarios {
  with_tool(() => {
    expect run_command("--help").stdout.contains("Ann, 2027-01-11, 2027-01-24, Ben\n")
  })
}

// Two Hebrew names, two Arabic ones, and Friday in Arabic.
const sarah = "\u{5e9}\u{5e8}\u{5d4}"
const david = "\u{5d3}\u{5d5}\u{5d3}"
const omar = "\u{639}\u{645}\u{631}"
const maryam = "\u{645}\u{631}\u{64a}\u{645}"
const friday = "\u{62c}\u{645}\u{639}\u{629}"

fn marked(name: Str) -> Text { "\u{200e}{name}\u{200e}" }

test "a right-to-left name has a left-to-right mark on each side" with scenarios {
  with_tool(() => {
    table = "name,Fri,Sun\nneeds,1,1\nhard,no,no\n{sarah},1,\n{david},,1\n"
    stdout = """
        The shortest cycle is 1 week.

        Week  Fri  Sun
           1  {marked(sarah)}  {marked(david)}

        How far ahead of or behind their share each person ever gets, in shifts,
        counting from week 1 to the end of any week:

        Person  Shift  Share  Turns  Ahead  Behind
        {marked(sarah)}     Fri        1      1      0       0
        {marked(david)}     Sun        1      1      0       0

        """
    expect run_command("", input: table) == CommandResult { stdout }
  })
}

test "a name can be copied from the printout, with its marks" with scenarios {
  with_tool(() => {
    table = "name,{friday}\nneeds,1\nhard,yes\n{omar},1/3\n{maryam},1/3\nAnn,1/3\n"
    away = "{marked(omar)},2027-01-11,,{marked(maryam)}\n"
    stdout = """
        The shortest cycle is 3 weeks. Hard shifts are marked *.

        Week of     {marked(friday)}*
        2027-01-04  Ann
        2027-01-11  {marked(maryam)}
        2027-01-18  {marked(omar)}

        Changes from the cycle:

        Week of     Shift  Off   On
        2027-01-11  {marked(friday)}*  {marked(omar)}   {marked(maryam)}
        2027-01-18  {marked(friday)}*  {marked(maryam)}  {marked(omar)}

        How far ahead of or behind their share each person ever gets, in shifts,
        counting from week 1 to the end of any week:

        Person  Shift  Share  Turns  Ahead  Behind  Extra
        {marked(omar)}     {marked(friday)}*    1/3      1      0     2/3      0
        {marked(maryam)}    {marked(friday)}*    1/3      1    1/3     1/3      0
        Ann     {marked(friday)}*    1/3      1    2/3       0      0

        """
    expect run_calendar(table, away, 3) == CommandResult { stdout }
  })
}
