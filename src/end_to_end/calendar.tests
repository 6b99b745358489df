// The printed calendar, and how time away is covered when nobody is named.
import server/scenarios { CommandResult, run_command, write_file }
import ./printout { changes, saved, weeks, with_heading }
import ./teams { halves, quarters }
import ./tool { run_calendar, with_tool }

test "a calendar repeats the cycle from any day, and can stop partway through it" with scenarios {
  with_tool(() => {
    write_file("table.csv", "name,Fri,Sun\nneeds,1,0\nhard,yes,no\nAnn,1/3,\nBen,2/3,\n")
    stdout = with_heading("""
        The shortest cycle is 3 weeks. Hard shifts are marked *.

        Week of     Fri*  Sun
        2028-02-16  Ben   -
        2028-02-23  Ann   -
        2028-03-01  Ben   -
        2028-03-08  Ben   -

        No changes from the cycle.

        Person  Shift  Share  Turns  Ahead  Behind  Extra
        Ann     Fri*     1/3      1    1/3     1/3      0
        Ben     Fri*     2/3      3    1/3     1/3      0

        """)
    expect run_command("table.csv --from 2028-02-16 --weeks 4") == CommandResult { stdout }
  })
}

test "a short calendar of a long cycle still gets the note on its length" with scenarios {
  with_tool(() => {
    table = "name,Sun\nneeds,1\nhard,no\nAnn,1/521\nBen,520/521\n"
    advice = "simpler fractions would give a shorter one"
    stderr = "rota: note: these shares need a cycle of 521 weeks; {advice}\n"
    expect run_command("--from 2027-01-04 --weeks 2", input: table)
      == CommandResult { stdout: saved("long_cycle"), stderr }
  })
}

test "the away file is read with the table's separator, as a spreadsheet saves both"
    with scenarios {
  with_tool(() => {
    table = "\u{feff};Fri, late\r\nLi, Ann;2/4\r\nO'Neil;1/2\r\nCat\r\n;\r\nHard;YES\r\nNeeds;1\r\n"
    run = run_calendar(table, "li,  ann;2027-01-04;;O’NEIL\r\n", 2)
    expect weeks(run, "2027-01-04", 1) == "2027-01-04  O'Neil"
    expect run == CommandResult { stdout: saved("spreadsheet_files") }
  })
}

test "each shift that changes is listed, with everyone who's off and on" with scenarios {
  with_tool(() => {
    table = ",Sun\nneeds,2\nhard,yes\nAnn,1/2\nBen,1/2\nCat,1/2\nDev,1/2"
    output = run_calendar(table, "Ann, 2027-01-04\nDev, 2027-01-05", 1).stdout
    expect output.contains("\n2027-01-04  Sun*   Ann + Dev  Ben + Cat\n")
    expect output.contains("\nAnn     Sun*     1/2      0      0     1/2     -1\n")
    expect output.contains("\nBen     Sun*     1/2      1    1/2       0     +1\n")
  })
}

test "a day away is covered, and paid back" with scenarios {
  with_tool(() => {
    away = "ann, 2027-01-10\n\nBen, 2026-12-20, 2027-01-03\n"
    run = run_calendar(halves, away, 4)

    // Ann is away on the last day of week 1, and Ben is back just before it.
    expect changes(run) == """
        2027-01-04  Fri    Ann  Ben
        2027-01-11  Fri    Ben  Ann
        """
    expect run == CommandResult { stdout: saved("day_away") }
  })
}

test "someone moves between shifts to cover, and both shifts are paid back" with scenarios {
  with_tool(() => {
    table = "name,Fri,Sun\nneeds,1,1\nhard,no,no\nAnn,1/2,\nBen,1/2,1/2\nCat,,1/2\n"
    away = "Ann, 2027-01-04, 2027-01-17\n"
    run = run_calendar(table, away, 4)

    // Only Ben can take Ann's Friday, so Cat takes his Sunday.
    expect changes(run) == """
        2027-01-04  Fri    Ann  Ben
        2027-01-04  Sun    Ben  Cat
        2027-01-25  Fri    Ben  Ann
        2027-01-25  Sun    Cat  Ben
        """
    expect run == CommandResult { stdout: saved("moved_to_cover") }
  })
}

test "cover avoids hard shifts two weeks running, and paying back outranks the spread"
    with scenarios {
  with_tool(() => {
    away = "Ann, 2027-01-11\n"
    run = run_calendar(quarters, away, 8)

    // Dev works the week before, and Ben the week after, so Cat covers.
    expect changes(run) == """
        2027-01-11  Fri*   Ann  Cat
        2027-01-25  Fri*   Cat  Ann
        """
    expect run == CommandResult { stdout: saved("rested_cover") }
  })
}
