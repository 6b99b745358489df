// Scores how evenly one person's turns in one scope come round, as those turns are moved.
//
// The cost is a weighted sum of three things, where a lead is counted in shifts:
// - how much the lead varies about its mean, which is least when the turns are evenly spaced
// - the squares of the lead, which favor a start that leaves nobody far ahead or behind
// - the turns that come two weeks running, where week 1 follows the last week
import ./drift { Scope }

data Weights { unevenness: F64, drift: F64, back_to_back: F64 }

table weights(scope: Scope) -> Weights {
  :hard_shifts             => Weights { unevenness: 10.0, drift: 0.5, back_to_back: 20.0 }
  :all_shifts or :shift(_) => Weights { unevenness: 0.5, drift: 0.5, back_to_back: 0.0 }
}

pub type Pace { pub readonly scope: Scope, worked: List<Bool>, leads: List<Int>, lead_sum: Int }

pub fn Pace.new(scope: Scope, take worked: List<Bool>) -> Pace {
  leads = drift.leads(worked, drift.share_of(worked))
  Pace { scope, worked, lead_sum: leads.sum(), leads }
}

// Moves a turn from a week that's worked to one that isn't.
pub data Move { source: Size, target: Size }

// The leads from `first` to `last` each change by one shift, in the direction of `sign`.
fn Move.first(self) -> Int { min(@source, @target) + 1 }
fn Move.last(self) -> Int { max(@source, @target) }

fn Move.sign(self) -> Int {
  if @target < @source { 1 } else { -1 }
}

// Returns how much the move would add to the cost.
pub fn Pace.added_cost(self, move: Move) -> F64 {
  length = F64(@worked.size)
  earlier_by = F64(move.source - move.target)
  between = F64(@leads[move.first()..move.last() + 1].sum() * move.sign()) / length
  squares = 2.0 * between + earlier_by.abs()
  squared_sum = (2.0 * F64(@lead_sum) / length + earlier_by) * earlier_by
  pairs = @neighbors(move.target, move.source) - @neighbors(move.source, move.source)

  weight = weights(@scope)
  weight.unevenness * (squares - squared_sum / length)
    + weight.drift * squares
    + weight.back_to_back * F64(pairs)
}

// Counts the turns in the weeks on either side of `week`, apart from one in the week `vacated`.
fn Pace.neighbors(self, week: Size, vacated: Size) -> Int {
  before = if week == 0 { @worked.size - 1 } else { week - 1 }
  after = if week + 1 == @worked.size { 0 } else { week + 1 }
  [before, after].count(other => other != vacated and @worked[other])
}

pub fn Pace.apply(edit self, move: Move) {
  @worked.swap(move.source, move.target)
  for at in move.first()..=move.last() { @leads[at] += move.sign() * @worked.size }
  @lead_sum += (move.source - move.target) * @worked.size
}
