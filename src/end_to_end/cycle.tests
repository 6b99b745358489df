// The printed cycle and its figures, and the note on a long one.
import server/scenarios { CommandResult, run_command }
import ./printout { saved, with_heading }
import ./teams { helpline, shares }
import ./tool { refused, with_tool }

test "prints the cycle and everyone's drift, from a file or standard input" with scenarios {
  with_tool(() => {
    stdout = with_heading("""
        The shortest cycle is 2 weeks. Hard shifts are marked *.

        Week  Night*  Sunday
           1  Ann     Cat + Dev
           2  Ben     Ann + Cat

        Person  Shift         Share  Turns  Ahead  Behind
        Ann     Night*          1/2      1    1/2       0
        Ann     Sunday          1/2      1      0     1/2
        Ann     (all shifts)      1      2      0       0
        Ben     Night*          1/2      1      0     1/2
        Cat     Sunday            1      2      0       0
        Dev     Sunday          1/2      1    1/2       0
        Eve     (all shifts)      0      0      0       0

        """)
    expect run_command("shares.csv") == CommandResult { stdout }
    expect run_command("", input: shares) == CommandResult { stdout }
    expect run_command("-", input: shares) == CommandResult { stdout }
  })
}

test "prints README.md's example" with scenarios {
  with_tool(() => {
    expect run_command("", input: helpline) == CommandResult { stdout: saved("helpline_cycle") }
  })
}

test "a person with several hard shifts gets a total for them" with scenarios {
  with_tool(() => {
    table = ",Fri,Sat,Closed\nneeds,1,1,0\nhard,yes,yes\nAnn,1/2,1/2\nBen,1/2,1/2"
    output = run_command("", input: table).stdout
    expect output.contains("Ann     (hard shifts)      1      2      0       0\n")
    expect output.contains("Ann   Ben   -\n")
  })
}

test "in the printed rota, everyone's hard shifts come every other week" with scenarios {
  with_tool(() => {
    names = ["Ann", "Ben", "Cat", "Dev"]
    table = ",Fri,Sat\nneeds,1,1\nhard,yes,yes\n" + names.map(name => "{name},1/4,1/4").join("\n")
    output = run_command("", input: table).stdout
    weeks = output.lines()[3..7]
    for name in names {
      worked = weeks.map(week => if week.contains(name) { "on" } else { "off" }).join(" ")
      expect worked == "on off on off" or worked == "off on off on"
    }
  })
}

test "a cycle of over ten years is printed, with a note" with scenarios {
  with_tool(() => {
    run = run_command("", input: ",Sun\nneeds,1\nAnn,1/521\nBen,520/521")
    expect run.exit_code == 0 and run.stdout.starts_with("The shortest cycle is 521 weeks.\n")
    expect run.stderr.starts_with("rota: note: these shares need a cycle of 521 weeks;")
    expect run_command("", input: ",Sun\nneeds,1\nAnn,1/521")
      == refused("rota: Sun needs 1 person, so its shares must add up to 1, not 1/521\n")
  })
}

test "a cycle of ten years gets no note" with scenarios {
  with_tool(() => {
    run = run_command("", input: ",Sun\nneeds,1\nAnn,1/520\nBen,519/520")
    expect run.exit_code == 0 and run.stderr == ""
  })
}
