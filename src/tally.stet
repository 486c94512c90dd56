// One cook's account of one ingredient: the amount on their list, and what they've been told to
// use.
import ./chart { can_measure }
import ./fraction { Fraction, Share }
import ./measure { Measure, Part, amount, uses_only }
import ./portions { Aim, Extra, is_nearest_possible, is_within_half_a_measure, step_of }
import ./quantity { Dimension, Quantity, Ticks }

// What a cook has added, and what they have left, may each be off by one part in this many.
const pace_leeway = 20

// Every amount here is in the cook's ticks: scaled, and of the dimension that they measure in.
pub type Tally {
  pub readonly measures: Frozen<List<Measure>>,  // the largest first
  pub readonly listed: List<Part>,
  pub readonly left: List<Part>,     // of what was listed
  pub readonly told: Int = 0,        // of what was listed
  pub readonly used: Share? = none,  // by the host, as of the latest ADD
  pub readonly is_rest_left_out: Bool = false,
  pub readonly cook_extra: Int = 0,  // every extra, kept apart so that no ADD depends on it
  pub readonly wanted: Int,          // the host's total, scaled

  // How far off the list or a LEAVE left the total, or half a step if that's more.
  pub readonly rounding: ProofOnly<Int>,
}
  // However many extras there are, their rounding doesn't pile up.
  claim (@total() - @wanted).abs() <= max(@wanted / 50, @rounding)
  claim step_of(@measures) / 2 <= @rounding and not @measures.is_empty()

  // Nothing is lost or gained by rounding.
  claim @told + amount(@left) == amount(@listed)

  // What was listed stays as it was, even once its pieces have been cut smaller.
  claim uses_only(@left, @measures)
  claim every part in @listed { @measures.has(part.measure) or part.measure.kind is :piece }

  // No cue leaves a rest that later ones couldn't divide.
  claim can_measure(@measures, amount(@left))

  // There's little enough rounding so far that the next cue can both be fair and keep pace.
  claim is_counted(@measures)
    or has_little_rounding(@measures, amount(@listed), due(amount(@listed), @used), @told)

// All that the cook has been told to add.
pub spec fn Tally.in_bowl(self) -> Int { @told + @cook_extra }

pub spec fn Tally.total(self) -> Int {
  amount(@listed) + @cook_extra - if @is_rest_left_out { amount(@left) } else { 0 }
}

pub spec fn Tally.rounding_now(self) -> Int {
  max((@total() - @wanted).abs(), step_of(@measures) / 2)
}

// The part of a total that the cook would have used if they could match the host, to a tick.
spec fn due(total: Int, used: Share?) -> Int {
  claim if used is some(share) {
    (result * share.bottom - total * share.top).abs() * 2 <= share.bottom
  }

  claim if total >= 0 { 0 <= result <= total }

  Fraction { top, bottom } = used else return 0
  (down, rest) = ((total * top).floor_div(bottom), (total * top).floor_mod(bottom))
  if 2 * rest > bottom or (2 * rest == bottom and down % 2 != 0) { down + 1 } else { down }
}

// Pieces have no scoops to save, and a cut can leave a cook several of its parts ahead of the host.
spec fn is_counted(measures: [Measure]) -> Bool { measures is [only] and only.kind is :piece }

spec fn has_little_rounding(measures: [Measure], total: Int, owed: Int, told: Int) -> Bool {
  if measures.is_empty() { return false }
  leeway = min(min(owed, total - owed) / 20, measures[0].size.ticks / 4)
  (told - owed).abs() <= max(leeway, step_of(measures) / 2)
}

// Whether a cue that has brought `told` up from `earlier` leaves what's added and what's left each
// within 5% of the host's share, or else as near as the measures allow.
pub spec fn Tally.keeps_pace(self, earlier: Int, used: Share) -> Bool {
  total = amount(@listed)
  owed = due(total, used)

  // What's in the bowl can't be taken back out.
  if earlier >= owed and @told == earlier { return true }
  is_within_half_a_measure(@measures, @told - owed)
    and (20 * (@told - owed).abs() <= min(owed, total - owed)
      or is_nearest_possible(@measures, total - earlier, owed - earlier, @told - earlier))
}

// Whether `ticks` will do for the next cue, which takes the host to `used`. It has to be within 10%
// of that cue's own share of the list's, plus one step. Pieces only have to keep pace.
pub spec fn Tally.is_fair_cue(self, ticks: Int, used: Share) -> Bool {
  own = due(amount(@listed), used) - due(amount(@listed), @used)
  is_counted(@measures) or 10 * (ticks - own).abs() <= own + 10 * step_of(@measures)
}

// Whether `ticks` would do for the extra that has brought this tally on from `was`.
pub spec fn Tally.is_fair_extra(self, was: Tally, ticks: Int) -> Bool {
  first = @measures.first() else return false
  (own, miss) = (@wanted - was.wanted, was.total() + ticks - @wanted)
  if first.kind is not :scoop {
    return -first.size.ticks < 2 * miss and (2 * miss <= first.size.ticks or ticks == 0)
  }

  step = step_of(@measures)
  10 * (ticks - own).abs() <= own + 10 * step
    and (50 * miss.abs() <= @wanted
      or 2 * miss.abs() <= step
      or miss.abs() <= (was.total() - was.wanted).abs())
}

pub spec fn Tally.is_unused(self) -> Bool {
  @told == 0
    and @cook_extra == 0
    and @used is none
    and not @is_rest_left_out
    and @rounding == @rounding_now()
}

pub fn Tally.new(measures: [Measure], wanted: fraction.Positive) -> Tally {
  require not measures.is_empty()
  claim result.measures == measures and result.wanted == wanted and result.is_unused()
  claim amount(result.listed) > 0
  claim is_within_half_a_measure(measures, amount(result.listed) - wanted)
    or wanted < amount(result.listed) <= measures[0].size.ticks
  claim if measures is [only] and wanted % only.size.ticks == 0 { amount(result.listed) == wanted }
  claim portions.is_close(amount(result.listed), wanted)
    == portions.can_come_close(measures, wanted)

  total = portions.near(measures, wanted)
  spec rounding = max((amount(total) - wanted).abs(), step_of(measures) / 2)
  Tally {
    measures: Frozen.of(copy measures),
    listed: total,
    left: total,
    wanted,
    rounding: proof_only(rounding),
  }
}

pub fn Tally.dimension(self) -> Dimension { @measures[0].size.unit.dimension }

// Keeps one copy of the measures, if the other tally has the same ones.
pub fn Tally.share_measures(edit self, other: Tally) {
  claim identical(self, old self)

  if @measures == other.measures { @measures = other.measures }
}

// Whether these are the earlier pieces, each cut into a whole number of parts.
pub spec fn is_cut_from(measures: [Measure], earlier: [Measure]) -> Bool {
  is_counted(measures)
    and is_counted(earlier)
    and earlier[0].size.ticks % measures[0].size.ticks == 0
}

// Lets later cues use this part of a piece, as well as the parts that they could already.
pub fn Tally.cut(edit self, part: Ticks) {
  claim identical(self, Tally { ..old self, measures: @measures, left: @left })
  claim is_cut_from(@measures, old @measures)

  [Measure { kind: :piece, size }] = @measures else panic("only pieces are cut")
  finer = Measure { kind: :piece, size: Quantity { ..size, ticks: size.ticks.gcd(part) } }
  left = measure.ticks_in(@left)
  proof portions.finer_measure_will_do(@measures, finer, left)
  @left = if left == 0 { [] } else { [Part { measure: finer, count: left / finer.size.ticks }] }
  @measures = Frozen.of([finer])
}

// Returns what the cook should add, now that the host has used `used` of the ingredient in all.
pub fn Tally.catch_up(edit self, used: Share) -> List<Part> {
  require not @is_rest_left_out
  claim @told == old @told + amount(result)
  claim identical(self, Tally { ..old self, told: @told, left: @left, used: @used })
  claim uses_only(result, @measures)
  claim if used.is_one() { @told == amount(@listed) }

  claim @keeps_pace(old @told, used)
  claim (old self).is_fair_cue(amount(result), used) and @used == used

  // The cook never runs out.
  claim @told <= amount(@listed)

  total = measure.ticks_in(@listed)
  (before, owed) = (ticks_due(total, @used), ticks_due(total, used))
  if owed < before { panic("a host can't take an ingredient back out") }

  // Whatever the cook has added too much, they have too little left, and that may be a spoonful.
  leeway = portions.capped_leeway(@measures, min(owed, total - owed) / pace_leeway)
  (now, later) =
    portions.split(@measures, @left, Aim { share: owed - before, wanted: owed - @told, leeway })
  proof portions.step_is_a_measure(@measures)
  @told += measure.ticks_in(now)
  @left = later
  @used = used
  now
}

// Returns what the cook should add, now that an extra has made the host's scaled total `wanted`.
pub fn Tally.add_extra(edit self, wanted: Int) -> List<Part> {
  require wanted >= @wanted
  claim identical(self, Tally { ..old self, cook_extra: @cook_extra, wanted })
  claim @cook_extra == old @cook_extra + amount(result) and uses_only(result, @measures)
  claim @is_fair_extra(old self, amount(result))

  total = @total_ticks()
  portion = if @measures[0].kind is :scoop {
    portions.scoop_extra(@measures, Extra {
      own: wanted - @wanted,
      total: wanted,
      ahead: total - @wanted,
    })
  } else {
    [step] = @measures else panic("only scoops are used together")
    nearest_steps(step, wanted - total)
  }

  @cook_extra += measure.ticks_in(portion)
  @wanted = wanted
  portion
}

// A tie goes up, and nothing is taken back out.
fn nearest_steps(step: Measure, ticks: Int) -> List<Part> {
  count = (2 * ticks + step.size.ticks).floor_div(2 * step.size.ticks)
  if count > 0 { [Part { measure: step, count }] } else { [] }
}

// Returns what the cook has left over. `wanted` is the host's scaled total, without their rest.
pub fn Tally.leave_out(edit self, wanted: Int) -> List<Part> {
  require not @is_rest_left_out
  claim identical(self, Tally { ..old self, is_rest_left_out: true, wanted, rounding: @rounding })
  claim result == @left and @rounding == @rounding_now()

  @is_rest_left_out = true
  @wanted = wanted
  miss = (@told + @cook_extra - wanted).abs()
  @rounding = proof_only(max(miss, step_of(@measures) / 2))
  @left
}

pub fn Tally.total_portion(self) -> List<Part> {
  claim amount(result) == @total() and uses_only(result, @measures)

  portions.exactly(@measures, @total_ticks())
}

fn Tally.total_ticks(self) -> Int {
  @cook_extra + if @is_rest_left_out { @told } else { measure.ticks_in(@listed) }
}

fn ticks_due(total: Int, used: Share?) -> Int {
  proved require total >= 0
  claim result == due(total, used)

  share = used else return 0
  total.mul_div(share.top, share.bottom, :half_even) else never
}
