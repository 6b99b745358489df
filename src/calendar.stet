// Lays the cycle out over dated weeks.
import ./period { Period }
import ./roster { Roster }
import ./rota { Rota }

pub type Calendar {
  pub readonly planned: Rota,
  pub readonly dates: Period,
  pub readonly weeks: List<Roster>,
}

pub fn of(planned: Rota, dates: Period) -> Calendar {
  Calendar { planned, dates, weeks: List.filled_by(dates.weeks, week => planned.week(week)) }
}
