// When cover isn't paid back, or has to wait.
import server/scenarios { CommandResult }
import ./printout { extra, saved, weeks }
import ./teams { helpline, pairs }
import ./tool { note, run_calendar, with_tool }

test "a calendar can end with turns owed" with scenarios {
  with_tool(() => {
    away = "Ben, 2027-01-04, 2027-01-06\nCat, 2027-01-16, 2027-01-19\n"
    run = run_calendar(helpline, away, 8)
    expect extra(run, "Ben", "Friday night*") == "-1"
    expect extra(run, "Cat", "Friday night*") == "+1"
    expect run == CommandResult { stdout: saved("turns_owed") }
  })
}

test "after two hard weeks, a hard shift stays owed" with scenarios {
  with_tool(() => {
    table = "name,Fri\nneeds,1\nhard,yes\nAnn,1/3\nBen,1/3\nCat,1/3\n"
    away = "Ann,2027-01-04,2027-07-04\n"
    run = run_calendar(table, away, 52)

    // Ann comes back owed nine turns. Her third week running is her own in the cycle, but Ben
    // then keeps the next, though he's ahead.
    expect weeks(run, "2027-07-05", 4) == """
        2027-07-05  Ann
        2027-07-12  Ann
        2027-07-19  Ann
        2027-07-26  Ben
        """
    expect run == CommandResult { stdout: saved("stays_owed") }
  })
}

test "after two hard weeks, a hard shift goes to the next person who's owed it" with scenarios {
  with_tool(() => {
    table = "name,Fri\nneeds,1\nhard,yes\nAnn,1/5\nBen,1/5\nCat,1/5\nDev,1/5\nEve,1/5\n"
    away = "Ann,2027-01-04,2027-06-27\nBen,2027-05-24,2027-07-11\n"
    run = run_calendar(table, away, 38)

    // Ann is owed more than Ben is, but Dev's turn on the 19th would be her third running.
    expect weeks(run, "2027-07-05", 3) == """
        2027-07-05  Ann
        2027-07-12  Ann
        2027-07-19  Ben
        """
    expect run == CommandResult { stdout: saved("next_in_line") }
  })
}

test "paying back leaves on a named stand-in whom the cycle already has on" with scenarios {
  with_tool(() => {
    away = "Dev,2027-01-11,,Ben\nAnn,2027-01-18,,Ben\nEve,2027-01-25,,Ben\n"
    run = run_calendar(pairs, away, 4)

    // Ben is two turns ahead, and Dev is owed one, but Ben has agreed to work this week.
    expect weeks(run, "2027-01-25", 1) == "2027-01-25  Ann + Ben"
    stderr =
      note("2027-01-25", "Ben isn't standing in for Eve: the cycle already has Ben on that shift")
    expect run == CommandResult { stdout: saved("named_stays_on"), stderr }
  })
}
