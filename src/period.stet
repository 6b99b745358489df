// The dates that a calendar covers.
import time { Date }
import ./limits { CalendarWeeks }

pub type Period { pub readonly first_day: Date, pub readonly weeks: CalendarWeeks }

// Returns none if the last week would end after 9999-12-31.
pub fn Period.of(first_day: Date, weeks: CalendarWeeks) -> Period? {
  _ = try first_day.plus_days(7 * weeks - 1)
  Period { first_day, weeks }
}

// Weeks are numbered from 0.
pub fn Period.start_of(self, week: Int) -> Date {
  require 0 <= week < @weeks
  claim result.day_number() == @first_day.day_number() + 7 * week

  @first_day.plus_days(7 * week) else panic("a period ends by 9999-12-31")
}

// The week that the day is in, which may be before the first or after the last.
pub fn Period.week_of(self, day: Date) -> Int { time.days_between(@first_day, day).floor_div(7) }
