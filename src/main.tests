// The command line, the files that it names, and the exit codes. The other tests of the whole
// command are in end_to_end/, by subject.
import server/scenarios { CommandResult, run_command, start_command, write_file }
import ./end_to_end/teams { halves }
import ./end_to_end/tool { with_tool }

test "a missing or bad option exits with 2, and is named" with scenarios {
  with_tool(() => {
    for (options, problem) in [
      ("--from 2027-01-04", "--from needs --weeks"),
      ("--weeks 2", "--weeks needs --from"),
      ("--away away.csv", "--away needs --from and --weeks"),
      ("--weeks 2 --away away.csv", "--weeks needs --from"),
      ("--from 2027-02-29 --weeks 2", "--from 2027-02-29 isn't a date"),
      ("--from 2027-1-4 --weeks 2", "--from 2027-1-4 isn't a date"),
      ("--from 2027-01-04 --weeks 0", "--weeks"),
      ("--from 2027-01-04 --weeks 521", "--weeks"),
      ("--from 2027-01-04 --weeks two", "--weeks"),
      ("--from 9999-12-26 --weeks 1", "past 9999-12-31"),
    ] {
      run = run_command(options, input: halves)
      expect run.exit_code == 2 and run.stdout == "" and run.stderr.lines()[0].contains(problem)
    }

    expect run_command("--from 9999-12-25 --weeks 1", input: halves).exit_code == 0
    expect run_command("--from 2027-01-04 --weeks 520", input: halves).exit_code == 0
  })
}

test "an option that's given twice exits with 2, and is named" with scenarios {
  with_tool(() => {
    write_file("a.csv", "Ben,2027-01-04\n")
    write_file("b.csv", "Cat,2027-01-11\n")
    for (again, name) in [
      ("--away b.csv", "--away"),
      ("--away=a.csv", "--away"),
      ("--from 2027-01-11", "--from"),
      ("--from 2027-01-04", "--from"),
      ("--weeks 3", "--weeks"),
      ("--weeks=2", "--weeks"),
    ] {
      run = run_command("shares.csv --from 2027-01-04 --weeks 2 --away a.csv {again}")
      expect run.exit_code == 2 and run.stdout == ""
      expect run.stderr.lines()[0].contains("{name} was given twice")
    }
  })
}

test "the help shows the stand-in's cell" with scenarios {
  with_tool(() => {
    expect run_command("--help").stdout.contains("Ann, 2027-01-11, 2027-01-24, Ben\n")
  })
}

test "input that can't be read exits with 2" with scenarios {
  with_tool(() => {
    expect run_command("x")
      == CommandResult { exit_code: 2, stderr: "rota: \"x\": no such file or folder\n" }
    write_file("binary", [u8(255)])
    expect run_command("binary")
      == CommandResult { exit_code: 2, stderr: "rota: the table has to be saved as CSV in UTF-8\n" }
  })
}

test "an away file that can't be read exits with 2, even if the table is bad" with scenarios {
  with_tool(() => {
    command = "--from 2027-01-04 --weeks 1 --away x"
    expect run_command(command, input: "bad")
      == CommandResult { exit_code: 2, stderr: "rota: \"x\": no such file or folder\n" }
    write_file("x", [u8(255)])
    expect run_command(command, input: "bad")
      == CommandResult { exit_code: 2, stderr: "rota: \"x\": it isn't UTF-8 text\n" }
  })
}

test "a reader that goes away ends the tool with 141" with scenarios {
  with_tool(() => {
    process = start_command("shares.csv")
    process.close_output()
    expect process.wait_for_exit(1m) == 141
  })
}
