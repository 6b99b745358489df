// Named stand-ins who don't get the shift, and the notes that say so.
import server/scenarios { CommandResult }
import ./printout { changes, saved, weeks }
import ./teams { helpline, pairs, quarters }
import ./tool { note, refused, run_calendar, with_tool }

test "a name that's passed over gets a note" with scenarios {
  with_tool(() => {
    run = run_calendar(helpline, "Ben,2027-01-04,,Dev\n", 1)
    expect changes(run) == "2027-01-04  Friday night*  Ben  Cat"
    stderr = note("2027-01-04", "Dev isn't standing in for Ben: Dev has no share of that shift")
    expect run == CommandResult { stdout: saved("passed_over"), stderr }
  })
}

test "only the first row that names a stand-in for a week counts" with scenarios {
  with_tool(() => {
    away = "Ann, 2027-01-11, 2027-01-12,\nAnn, 2027-01-16, , Dev\nAnn, 2027-01-13, , Ben\n"
    run = run_calendar(quarters, away, 4)
    expect changes(run) == "2027-01-11  Fri*   Ann  Dev"
    stderr = note("2027-01-11", "Ben isn't standing in for Ann: an earlier row names Dev")
    expect run == CommandResult { stdout: saved("first_row_counts"), stderr }
  })
}

test "a name does nothing in a week with no shift to take" with scenarios {
  with_tool(() => {
    away = "Ann, 2027-01-18, , Dev\nAnn, 2027-01-11\n"
    run = run_calendar(quarters, away, 4)

    // Ann's turn is in the week before the one that she names Dev for.
    expect changes(run) == """
        2027-01-11  Fri*   Ann  Cat
        2027-01-25  Fri*   Cat  Ann
        """
    stderr = note("2027-01-18", "Dev isn't standing in for Ann: the cycle gives Ann no shift then")
    expect run == CommandResult { stdout: saved("no_shift_to_take"), stderr }
  })
}

test "a name for a turn that only came from paying back gets a note" with scenarios {
  with_tool(() => {
    away = "Ann,2027-01-18,,Ben\nAnn,2027-01-25,,Fay\n"
    run = run_calendar(pairs, away, 4)

    // Ann would have paid Ben back in the last week. She's away, so he keeps his own turn.
    expect weeks(run, "2027-01-25", 1) == "2027-01-25  Ben + Eve"
    stderr = note("2027-01-25", "Fay isn't standing in for Ann: the cycle gives Ann no shift then")
    expect run == CommandResult { stdout: saved("turn_from_payback"), stderr }
  })
}

test "of two who name one stand-in, the later row gets a note" with scenarios {
  with_tool(() => {
    run = run_calendar(pairs, "Eve,2027-01-04,,Fay\nBen,2027-01-04,,Fay\n", 3)
    expect weeks(run, "2027-01-04", 1) == "2027-01-04  Ann + Fay"
    stderr = note("2027-01-04", "Fay isn't standing in for Ben: Fay is taking Eve's place")
    expect run == CommandResult { stdout: saved("named_beside_cover"), stderr }
  })
}

test "a stand-in who can't be spared gets a note, but a refusal gets none" with scenarios {
  with_tool(() => {
    table = ",Fri,Sun\nneeds,1,1\nAnn,1/2,1/2\nBen,1/4,1/2\nCat,1/4"
    run = run_calendar(table, "Ann, 2027-01-04, 2027-01-31, Ben", 4)
    expect run.exit_code == 0 and run.stdout == saved("needed_elsewhere")
    expect run.stderr.count("Ben isn't standing in for Ann: Ben is needed on another shift\n") == 2
    expect run_calendar(table, "Ann, 2027-01-04, 2027-01-31, Ben\nCat, 2027-01-25", 4)
      == refused("rota: the week of 2027-01-25 has too few people for Fri, Sun\n")
  })
}

test "only a row's weeks in the calendar count toward its notes" with scenarios {
  with_tool(() => {
    away = "Ann, 2026-12-01, 2027-02-01, Ben\nCat, 2026-12-01, , Dev\nCat, 2027-01-25, , Dev"
    expect run_calendar(pairs, away, 2).stderr
      == note("2027-01-04", "Ben isn't standing in for Ann: the cycle gives Ann no shift then")
    expect run_calendar(pairs, away, 3).stderr == ""
  })
}

test "notes go by week and then by row, with one for each pair" with scenarios {
  with_tool(() => {
    away = """
        Dev, 2027-01-04, 2027-02-01, Fay
        Eve, 2027-01-04, , Cat
        Ben, 2027-01-04, , Cat
        Ben, 2027-01-05, , Cat
        Eve, 2027-01-05, , Cat
        Eve, 2027-01-06, , Ann
        Cat, 2027-01-18, , Ann
        Ann, 2027-01-18, , Cat
        """
    expect run_calendar(pairs, away, 5).stderr
      == [
        note("2027-01-04", "Cat isn't standing in for Ben: Cat is taking Eve's place"),
        note(
          "2027-01-04",
          "Ann isn't standing in for Eve: an earlier row names Cat, though Ann is on that shift anyway",
        ),
        note(
          "2027-01-11",
          "Fay isn't standing in for Dev: the cycle already has Fay on that shift",
        ),
        note("2027-01-18", "Ann isn't standing in for Cat: Ann is away too"),
        note("2027-01-18", "Cat isn't standing in for Ann: Cat is away too"),
        note(
          "2027-02-01",
          "Fay isn't standing in for Dev: the cycle already has Fay on that shift",
        ),
      ].join("")
  })
}
