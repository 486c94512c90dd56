// One cook's account of one ingredient: the total on their list, and what they've been told to use.
import ./fraction { Share }
import ./measure { Measure, Part, amount, uses_only }
import ./portions

pub type Tally {
  pub readonly measures: List<Measure>,  // from the largest to the smallest
  pub readonly total: List<Part>,
  pub readonly left: List<Part>,
  pub readonly told: Int = 0,  // in ticks
}
  // Nothing is lost or gained by rounding.
  claim @told + amount(@left) == amount(@total)
  claim uses_only(@total, @measures) and uses_only(@left, @measures)

pub fn Tally.new(measures: [Measure], wanted: fraction.Positive) -> Tally {
  claim result.measures == measures and result.told == 0
  claim amount(result.total) > 0

  total = portions.near(measures, wanted)
  Tally { measures: copy measures, total, left: total }
}

// Returns what the cook should add, now that the host has used `used` of the ingredient in all.
// Aiming at the running total, and not at this cue's share, is what makes up for earlier rounding.
pub fn Tally.catch_up(edit self, used: Share) -> List<Part> {
  claim @told == old @told + amount(result)
  claim @total == old @total and @measures == old @measures
  claim uses_only(result, @measures)
  claim if used.is_one() { @told == amount(@total) }

  // The cook never runs out.
  claim @told <= amount(@total)

  due = measure.ticks_in(@total).mul_div(used.top, used.bottom, :half_even) else never
  (now, later) = portions.split(@measures, @left, due - @told)
  @told += measure.ticks_in(now)
  @left = later
  now
}
