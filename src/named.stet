// The rules for a stand-in whom someone has named.
//
// `away.by_week` has already picked the names that count. Those that meet no obstacle are usable,
// and cover keeps as many of them as it can, by `Cost`. The notes in `unkept` explain the rest.
import ./agreement { Agreement }
import ./away { Arrangement, TimeAway }
import ./roster { Duty, Roster }
import ./situation { Situation }

part proofs/named

// What rules a stand-in out, however the rest of the week is covered.
pub type Obstacle = away_too | no_share | already_on

// Returns the first that applies. `usual` is the cycle's week.
pub fn obstacle(
  agreed: Agreement,
  usual: Roster,
  away: TimeAway,
  stand_in: Size,
  shift: Size,
) -> Obstacle? {
  if away.is_away[stand_in] { return :away_too }
  if agreed.people[stand_in].shares[shift].turns == 0 { return :no_share }
  if usual.duties[stand_in].is_on(shift) { return :already_on }
  none
}

// A name does nothing unless the cycle gives the one who's away a shift.
pub fn is_usable(now: Situation, pair: Arrangement) -> Bool {
  now.usual.duties[pair.person] is :on(shift)
    and now.away.is_away[pair.person]
    and obstacle(now.agreed, now.usual, now.away, pair.stand_in, shift) is none
}

// Whether they've agreed to work this shift. That holds even if the name was passed over.
pub fn is_named_for(now: Situation, person: Int, shift: Size) -> Bool {
  now.away.arranged.any(
    pair => pair.stand_in == person and now.usual.duties[pair.person].is_on(shift)
  )
}

// The duties that one person is named for. Each has the rank of the first name for it, which is its
// position among the week's usable names.
pub type Ranks = Map<Duty, Int>

// Returns everyone's ranks.
pub fn ranks(usual: Roster, usable: [Arrangement]) -> List<Ranks> {
  var found = List.filled(usual.duties.size, Map<Duty, Int>())
  for rank, pair in reverse usable { found[pair.stand_in][usual.duties[pair.person]] = rank }
  found
}

// Moves each stand-in to the first shift that they're named for, which is their cheapest duty.
pub fn with_stand_ins(usual: Roster, usable: [Arrangement]) -> Roster {
  proved require every pair in usable {
    every other in usable { pair.person != other.stand_in }
  }

  claim every shift: Int { result.staff(shift) <= usual.staff(shift) }
  claim moves_only_stand_ins(result, usual, usable)
  claim if usable.is_empty() { result == usual }
  claim if are_swaps(usable, usual) { has_swapped(result, usual, usable) }

  var week = usual
  for at, pair in usable {
    // If the names are plain swaps, those so far have been made.
    invariant if are_swaps(usable, usual) { has_swapped(week, usual, usable[..at]) }

    if week.duties[pair.stand_in] != usual.duties[pair.stand_in] { continue }
    week.duties[pair.stand_in] = :off
    week.duties.swap(pair.person, pair.stand_in)
  }

  week
}
