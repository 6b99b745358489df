// The limits on a number of weeks, from the largest to the smallest.

// This is the most that a share's denominator can be, and that the exact arithmetic can count. It
// multiplies two counts of weeks, and the product has to fit in an Int.
pub const max_countable_weeks = 3_000_000_000

pub type Weeks = Int where 1 <= it <= max_countable_weeks

// A longer cycle is refused. Fractions down to twelfths need at most 27,720 weeks.
pub const max_cycle_weeks = 100_000

pub type CycleWeeks = Int where 1 <= it <= max_cycle_weeks

// A longer cycle than this, which is about ten years, is still printed, but gets a note.
pub const max_unnoted_cycle_weeks = 520

// This is the most that --weeks can ask for, whatever the cycle's length.
pub const max_calendar_weeks = 520

pub type CalendarWeeks = Int where 1 <= it <= max_calendar_weeks
