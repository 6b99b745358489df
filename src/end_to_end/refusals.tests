// What's refused, in which words, and which refusal comes first.
import server/scenarios { run_command }
import ./teams { halves, quarters }
import ./tool { refused, run_calendar, with_tool }

test "names every shift and person at fault, and prints no rota" with scenarios {
  with_tool(() => {
    table = ",Fri,Sat,Sun\nneeds,1,1,2\nAnn,1/2,2/3\nBen,1/2\nCat,,2/3\nDev,,,1"
    expect run_command("", input: table) == refused("""
        rota: Sat needs 1 person, so its shares must add up to 1, not 4/3
        rota: Sun needs 2 people, so its shares must add up to 2, not 1
        rota: Ann's shares add up to 7/6, which is more than one shift a week

        """)
  })
}

test "refuses README.md's example of shares that don't add up" with scenarios {
  with_tool(() => {
    expect run_command("", input: "name,Fri,Sun\nneeds,1,1\nAnn,2/3,1/2\nBen,1/3,1/3\n")
      == refused("""
          rota: Sun needs 1 person, so its shares must add up to 1, not 5/6
          rota: Ann's shares add up to 7/6, which is more than one shift a week

          """)
  })
}

test "names the faults even if the cycle would be billions of weeks" with scenarios {
  with_tool(() => {
    expect run_command("", input: ",Fri\nneeds,1\nAnn,1/99999\nBen,1/100000\n") == refused(
      "rota: Fri needs 1 person, so its shares must add up to 1, not 199999/9999900000\n"
    )

    table = ",Fri,Sun\nneeds,1,1\nAnn,99998/99999,99999/100000\nBen,1/99999,1/100000\n"
    expect run_command("", input: table) == refused(
      "rota: Ann's shares add up to 19999600001/9999900000, which is more than one shift a week\n"
    )
  })
}

test "a share that's too fine to read is refused before anything is added up" with scenarios {
  with_tool(() => {
    problem = `Ben's share of Fri, "1/4000000000", needs a cycle of more than 3,000,000,000 weeks`
    expect run_command("", input: ",Fri\nneeds,1\nAnn,1/2\nBen,1/4000000000")
      == refused("rota: line 4: {problem}\n")
  })
}

test "refuses a bad cell, and a cycle of billions of weeks" with scenarios {
  with_tool(() => {
    expect run_command("", input: ",Sun\nneeds,2\nAnn,2")
      == refused("rota: line 3: Ann's share of Sun, \"2\", is more than every week\n")
    table = ",Sun\nneeds,2\nAnn,1/99999\nBen,1/100000\nCat,99998/99999\nDev,99999/100000"
    expect run_command("", input: table) == refused(
      "rota: Ben's share of Sun takes the cycle past 100,000 weeks: use simpler fractions\n"
    )
  })
}

test "a cycle of over 100,000 weeks is refused, with no note" with scenarios {
  with_tool(() => {
    too_long = "takes the cycle past 100,000 weeks: use simpler fractions"
    expect run_command("", input: ",Fri\nneeds,1\nAnn,1/100001\nBen,100000/100001\n")
      == refused("rota: Ann's share of Fri {too_long}\n")
    expect run_command("", input: ",Fri\nneeds,1\nAnn,1/3000000000\nBen,2999999999/3000000000\n")
      == refused("rota: Ann's share of Fri {too_long}\n")

    table = ",Fri,Sun\nneeds,1,1\nAnn,1/400,\nBen,399/400,\nCat,,1/251\nDev,,250/251\n"
    expect run_command("", input: table) == refused("rota: Cat's share of Sun {too_long}\n")
  })
}

test "a bad stand-in or a fifth cell is refused, even outside the calendar" with scenarios {
  with_tool(() => {
    expect run_calendar(quarters, "Ann, 2027-01-11, , Benn\n", 4)
      == refused("rota: away.csv: line 1: Ann's stand-in, \"Benn\", isn't a person in the table\n")
    expect run_calendar(quarters, "Ann, 2027-01-11, , Ben\nCat, 2028-06-05, , CAT\n", 4)
      == refused("rota: away.csv: line 2: Cat's stand-in, \"CAT\", is the person who's away\n")
    expect run_calendar(quarters, "Ann, 2027-01-11, , Ben, Dev\n", 4)
      == refused("rota: away.csv: line 1: there's a cell after Ann's stand-in, \"Dev\"\n")
  })
}

test "each week that can't be filled gets a line, with the shifts that compete" with scenarios {
  with_tool(() => {
    table =
      "name,Fri,Sat,Sun\nneeds,1,1,1\nhard,no,no,no\nAnn,1/2,,\nBen,1/2,1/2,\nCat,,1/2,\nDev,,,1\n"
    away = "Ann, 2027-01-11, 2027-01-17\nCat, 2027-01-13\n"
    second = "rota: the week of 2027-01-11 has too few people for Fri, Sat\n"
    expect run_calendar(table, away, 3) == refused(second)
    expect run_calendar(table, away + "Dev, 2027-01-18\nDev, 2027-01-04", 3) == refused(
      "rota: the week of 2027-01-04 has too few people for Sun\n{second}"
        + "rota: the week of 2027-01-18 has too few people for Sun\n"
    )
  })
}

test "the table is refused first, then the away file, then a week, with no note" with scenarios {
  with_tool(() => {
    expect run_calendar(halves, "Ben, 2027-01-11\nAnne, 2027-01-04\n", 2)
      == refused("rota: away.csv: line 2: \"Anne\" isn't a person in the table\n")

    both = "Ann, 2027-01-04\nBen, 2027-01-04\n"
    expect run_calendar(",Sun\nneeds,1\nAnn,1/2\nBen", both + "Anne", 1)
      == refused("rota: Sun needs 1 person, so its shares must add up to 1, not 1/2\n")
    expect run_calendar(",Sun\nneeds,1\nAnn,1/100001\nBen,100000/100001", both + "Anne", 1)
      == refused(
        "rota: Ann's share of Sun takes the cycle past 100,000 weeks: use simpler fractions\n"
      )

    long = ",Sun\nneeds,1\nAnn,1/521\nBen,520/521"
    expect run_calendar(long, both + "Ann", 1)
      == refused("rota: away.csv: line 3: Ann's first day is missing\n")
    expect run_calendar(long, both, 1)
      == refused("rota: the week of 2027-01-04 has too few people for Sun\n")
    expect run_calendar(long, "", 1).stderr.starts_with("rota: note: these shares need a cycle")
  })
}
