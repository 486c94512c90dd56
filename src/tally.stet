// One cook's account of one ingredient: the total on their list, and what they've been told to use.
import ./fraction { Share }
import ./measure { Measure, Part, amount, uses_only }
import ./portions { can_measure, is_near_enough, is_within_half_a_measure, step_of }

pub type Tally {
  pub readonly measures: List<Measure>,  // from the largest to the smallest
  pub readonly total: List<Part>,
  pub readonly left: List<Part>,
  pub readonly told: Int = 0,        // in ticks
  pub readonly used: Share? = none,  // by the host, as of the latest cue
}
  // Nothing is lost or gained by rounding.
  claim @told + amount(@left) == amount(@total)
  claim uses_only(@total, @measures) and uses_only(@left, @measures)

  // No cue leaves a rest that later ones couldn't divide.
  claim can_measure(@measures, amount(@left))

// The part of the total that the cook would have used if they could match the host, to a tick.
pub spec fn Tally.due(self, used: Share) -> Int {
  claim (result * used.bottom - amount(@total) * used.top).abs() * 2 <= used.bottom

  share = amount(@total) * used.top
  (down, rest) = (share.floor_div(used.bottom), share.floor_mod(used.bottom))
  if 2 * rest > used.bottom or (2 * rest == used.bottom and down % 2 != 0) {
    down + 1
  } else {
    down
  }
}

// Whether a cue that has brought `told` up from `earlier` has made up for all the rounding so far.
pub spec fn Tally.keeps_pace(self, earlier: Int, used: Share) -> Bool {
  due = @due(used)
  if earlier >= due { return @told == earlier }  // What's in the bowl can't be taken back out.
  is_within_half_a_measure(@measures, @told - due)
    and is_near_enough(@measures, amount(@total) - earlier, due - earlier, @told - earlier)
}

// Whether `ticks` will do for the next cue, which takes the host to `used`. It has to be within 10%
// of that cue's own share of the total, plus one step.
pub spec fn Tally.is_fair_cue(self, ticks: Int, used: Share) -> Bool {
  own = @due(used) - if @used is some(earlier) { @due(earlier) } else { 0 }
  10 * (ticks - own).abs() <= own + 10 * step_of(@measures)
}

pub fn Tally.new(measures: [Measure], wanted: fraction.Positive) -> Tally {
  claim result.measures == measures and result.told == 0
  claim amount(result.total) > 0
  claim is_within_half_a_measure(measures, amount(result.total) - wanted)
    or wanted < amount(result.total) <= measures[0].size.ticks
  claim if measures is [only] and wanted % only.size.ticks == 0 { amount(result.total) == wanted }

  total = portions.near(measures, wanted)
  Tally { measures: copy measures, total, left: total }
}

// Returns what the cook should add, now that the host has used `used` of the ingredient in all.
// Aiming at the running total, and not at this cue's share, is what makes up for earlier rounding.
pub fn Tally.catch_up(edit self, used: Share) -> List<Part> {
  claim @told == old @told + amount(result)
  claim @total == old @total and @measures == old @measures
  claim uses_only(result, @measures)
  claim if used.is_one() { @told == amount(@total) }

  claim @keeps_pace(old @told, used)
  claim (old self).is_fair_cue(amount(result), used) and @used == used

  // The cook never runs out.
  claim @told <= amount(@total)

  due = measure.ticks_in(@total).mul_div(used.top, used.bottom, :half_even) else never
  (now, later) = portions.split(@measures, @left, due - @told)
  @told += measure.ticks_in(now)
  @left = later
  @used = used
  now
}
