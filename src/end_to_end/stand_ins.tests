// Named stand-ins who get the shift.
import server/scenarios { CommandResult }
import ./printout { changes, saved, weeks }
import ./teams { helpline, pairs, quarters }
import ./tool { run_calendar, with_tool }

test "a named stand-in takes the shift, and is paid back" with scenarios {
  with_tool(() => {
    away = "Ann, 2027-01-11, , ben\n"
    run = run_calendar(quarters, away, 8)

    // With no name, Cat would cover.
    expect changes(run) == """
        2027-01-11  Fri*   Ann  Ben
        2027-01-18  Fri*   Ben  Ann
        """
    expect run == CommandResult { stdout: saved("named_paid_back") }
  })
}

test "a named stand-in takes each shift of a long spell, however far ahead they get"
    with scenarios {
  with_tool(() => {
    away = "Ann, 2027-01-11, 2027-02-14, Dev\n"
    run = run_calendar(quarters, away, 8)
    expect changes(run) == """
        2027-01-11  Fri*   Ann  Dev
        2027-02-08  Fri*   Ann  Dev
        """
    expect run == CommandResult { stdout: saved("named_long_spell") }
  })
}

test "the rest of a shift is covered around a named stand-in" with scenarios {
  with_tool(() => {
    away = "Ben, 2027-01-04\nEve, 2027-01-05, 2027-01-07, Fay\n"
    run = run_calendar(pairs, away, 3)
    expect weeks(run, "2027-01-04", 1) == "2027-01-04  Ann + Fay"
    expect run == CommandResult { stdout: saved("named_beside_cover") }
  })
}

test "a named stand-in leaves their own shift, which is covered in turn" with scenarios {
  with_tool(() => {
    run = run_calendar(helpline, "Ben,2027-01-04,,Eve\n", 2)
    expect changes(run) == """
        2027-01-04  Friday night*  Ben  Eve
        2027-01-04  Sunday         Eve  Cat
        """
    expect run == CommandResult { stdout: saved("named_leaves_shift") }
  })
}
