import random
import ./samples { agreement_of, cycle_of }

fn free(_person: Int, _duty: Duty) -> Cost { Cost {} }

test "someone moves between shifts if nobody who's off can take the empty place" {
  agreed = agreement_of([1, 1], [[(1, 2), (0, 1)], [(1, 2), (1, 2)], [(0, 1), (1, 2)]])
  expect fill(agreed, [true, false, false], cycle_of("01-")[0], free)
    == Attempt { week: cycle_of("-01")[0], short: [] }
}

test "shifts that compete for too few people are all short, and the others aren't" {
  rows: List<List<(Int, Int)>> = [
    [(1, 2), (0, 1), (0, 1)],
    [(1, 2), (0, 1), (1, 2)],
    [(0, 1), (0, 1), (1, 2)],
    [(0, 1), (1, 1), (0, 1)],
  ]
  start = cycle_of(each("02-1", "-021", "----"))[0]
  expect fill(agreement_of([1, 1, 1], rows), [true, false, true, false], start, free).short
    == [0, 2]
}

fn staffing(week: Roster, shift: Int) -> Int { week.duties.count(duty => duty == :on(u32(shift))) }

// Every way to put those who are there on shifts that they have a share of, up to each one's need.
fn all_rosters(agreed: Agreement, is_away: [Bool]) -> List<Roster> {
  var found: List<Roster> = [Roster { duties: [] }]
  for person, volunteer in agreed.people {
    found = found.flat_map(week => {
      var longer: List<Roster> = [Roster { duties: week.duties + [Duty.off] }]
      for at, shift in agreed.shifts {
        if not is_away[person]
            and volunteer.shares[at].turns > 0
            and staffing(week, at) < shift.need {
          longer.push(Roster { duties: week.duties + [Duty.on(u32(at))] })
        }
      }

      longer
    })
  }

  found
}

test "agrees with trying every roster" (seed: u64) {
  var rng = random.new(seed)
  needs = List.filled_by(1 + rng.below(4), _ => [0, 1, 1, 1, 2][rng.below(5)])
  var seats = List.filled(rng.below(4), Duty.off)
  for at, need in needs { seats.grow_by(need, :on(u32(at))) }
  rng.shuffle(edit seats)
  agreed = agreement_of(needs, seats.map(duty => {
    List.filled_by(needs.size, at => (if duty.is_on(at) { 1 } else { rng.below(2) }, 2))
  }))

  is_away = seats.map(_ => rng.below(4) == 0)
  costs = seats.map(_ => needs.map(_ => {
    Cost {
      stand_ins: 1,
      hard_running: rng.below(2),
      extras: rng.below(5) - 2,
      positions: rng.below(9),
    }
  }))

  found = fill(
    agreed,
    is_away,
    Roster { duties: seats },
    (person, duty) => cost_in(costs, seats, person, duty),
  )

  every_way = all_rosters(agreed, is_away)
  most = every_way.map(places_filled).max() else 0
  fullest = every_way.filter(week => places_filled(week) == most)
  expect fullest.has(found.week)
  expect found.short == List
    .filled_by(needs.size, at => at)
    .filter(at => { fullest.any(week => staffing(week, at) < needs[at]) })

  if found.short.is_empty() {
    expect fullest.map(week => score(costs, seats, week)).min() == score(costs, seats, found.week)
  }
}

fn places_filled(week: Roster) -> Int { week.duties.count(duty => duty != :off) }

fn cost_in(costs: [List<Cost>], start: [Duty], person: Int, duty: Duty) -> Cost {
  if duty is :on(shift) and duty != start[person] { costs[person][shift] } else { Cost {} }
}

fn score(costs: [List<Cost>], start: [Duty], week: Roster) -> (Int, Int, Int, Int) {
  own = List.filled_by(start.size, person => cost_in(costs, start, person, week.duties[person]))
  (
    own.sum(c => c.stand_ins),
    own.sum(c => c.hard_running),
    own.sum(c => c.extras),
    own.sum(c => c.positions),
  )
}
