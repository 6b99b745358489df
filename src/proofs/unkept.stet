// What someone may count on when their named stand-in gets no note. None of it is run.
part of unkept

// The row's stand-in, if the row takes someone away from a shift that week, and has no note there.
spec fn relied_on(
  dated: Calendar,
  absence: Absence,
  week: Int,
  noted: Map<Arrangement, Reason>,
) -> Size? {
  stand_in = try absence.stand_in
  usual = dated.planned.weeks[week % dated.planned.weeks.size]
  if absence.touches(dated.dates, week)
      and usual.duties.get(absence.person) is some(:on(_))
      and not noted.has(Arrangement { person: absence.person, stand_in }) {
    stand_in
  } else {
    none
  }
}

spec fn has_place(dated: Calendar, week: Int, person: Int, stand_in: Int) -> Bool {
  usual = dated.planned.weeks[week % dated.planned.weeks.size]
  usual.duties.get(person) is some(:on(shift))
    and dated.weeks.get(week) is some(worked)
    and worked.has_on(stand_in, shift)
    and not usual.has_on(stand_in, shift)
}

spec fn is_kept_or_noted(
  dated: Calendar,
  absence: Absence,
  week: Size,
  noted: Map<Arrangement, Reason>,
) -> Bool {
  if relied_on(dated, absence, week, noted) is some(stand_in) {
    replaced_by(dated, week, stand_in) == absence.person
  }
}
