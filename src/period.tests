import ./samples { day, period_of }

test "weeks start seven days apart, across a leap day and a new year" {
  dates = period_of("2028-02-23", 520)
  expect [0, 1, 45, 519].map(week => "{dates.start_of(week)}")
    == ["2028-02-23", "2028-03-01", "2029-01-03", "2038-02-03"]
}

test "every day of the last week has to have a date" {
  expect Period.of(day("9999-12-18"), 2) is not none
  expect Period.of(day("9999-12-19"), 2) is none
}
