import unicode
import ./samples { agreement_of, cycle_of }
import ./sheet

// Returns ways to type the text that a reader would take for the same thing.
fn lookalikes(text: Str) -> List<Text> {
  var found: List<Text> = [text, text.upper_ascii(), " {text}\u{a0}", "{text} \u{200b}"]
  for space in ["  ", "\u{a0}", " \u{200b} "] { found.push(text.replace(" ", space)) }
  for dash in ["\u{2010}", "\u{2011}", "\u{2012}", "\u{2013}", "\u{2014}"] {
    found.push(text.replace("-", dash))
  }

  for at in 0..=text.size { found.push("{text[..at]}\u{200b}{text[at..]}") }
  found
}

fn is_refused(table: Str, line: Int, name: Str) -> Bool {
  _ = sheet.parse(table) catch e {
    return e.message.starts_with("line {line}: ") and e.message.contains(unicode.trim(name))
  }

  false
}

test "no shift can be named to look like a hard one, or like a total" {
  scope = each(Scope.shift(0), Scope.hard_shifts, Scope.all_shifts)
  printed = scope_title(scope, [Shift { name: "Sunday night", need: 1, is_hard: true }])
  is_hard = each("yes", "no")
  for name in lookalikes(printed) {
    expect is_refused(",Fri,{name}\nneeds,0,0\nhard,no,{is_hard}", 1, name)
  }
}

test "no person can be named to look like several people, or like nobody" {
  agreed = agreement_of([1], [[(1, 3)], [(1, 3)], [(1, 3)]])
  for week in cycle_of("--- 00- 000") {
    for name in lookalikes(staff(agreed, week, 0)) {
      expect is_refused(",Fri\nneeds,1\n{name},1", 3, name)
    }
  }
}
