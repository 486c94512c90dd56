// Finds practical portions: near the amount that's wanted, and in few scoops.
//
// Each function takes measures of one dimension. The largest is first, and the rest are in order of
// preference.
part proofs/portions

import ./fraction { Positive }
import ./measure { Measure, Part, amount, uses_only }
import ./quantity

// To save scoops, an amount may be off by one part in this many. A cue gets more room than a total,
// since later cues make up for it.
const total_leeway = 50
const cue_leeway = 10

// The amounts that the search considers: any mix of measures up to a chart's reach, and any number
// of the largest on top of that.
pub spec fn can_measure(measures: [Measure], ticks: Int) -> Bool {
  decreases max(ticks, 0)

  if ticks <= 0 or measures.is_empty() { return ticks == 0 }
  if ticks > reach(measures) { return can_measure(measures, ticks - measures[0].size.ticks) }
  any measure in measures { can_measure(measures, ticks - measure.size.ticks) }
}

pub spec fn is_within_half_a_measure(measures: [Measure], miss: Int) -> Bool {
  any measure in measures { 2 * miss.abs() <= measure.size.ticks }
}

pub spec fn is_close(ticks: Int, wanted: Int) -> Bool { 5 * (ticks - wanted).abs() <= wanted }

pub spec fn can_come_close(measures: [Measure], wanted: Int) -> Bool {
  any ticks: Int { can_measure(measures, ticks) and is_close(ticks, wanted) }
}

// Whether `ticks` can be measured out of `all`, and leaves a rest that can be too.
spec fn can_take(measures: [Measure], all: Int, ticks: Int) -> Bool {
  can_measure(measures, ticks) and can_measure(measures, all - ticks)
}

// How coarse the measures may force a cue to be. It's the smallest measure if each of the others is
// a whole number of that, and otherwise the largest.
pub spec fn step_of(measures: [Measure]) -> Int {
  claim result >= 0

  sizes = measures.map(measure => Int(measure.size.ticks))
  smallest = sizes.min() else return 0
  if every size in sizes { size % smallest == 0 } { smallest } else { sizes.max() else smallest }
}

// Whether `now` is as near to `wanted` as any amount that can be taken out of `all`.
pub spec fn is_nearest_possible(measures: [Measure], all: Int, wanted: Int, now: Int) -> Bool {
  every other in 0..=all {
    if can_take(measures, all, other) { (now - wanted).abs() <= (other - wanted).abs() }
  }
}

spec fn reach(measures: [Measure]) -> Int {
  if measures.is_empty() {
    0
  } else {
    2 * measures[0].size.ticks + spare_grains * common_grain(measures)
  }
}

spec fn common_grain(measures: [Measure]) -> Int {
  claim 0 <= result <= quantity.max_ticks

  last = measures.last() else return 0
  common_grain(measures[..measures.size - 1]).gcd(last.size.ticks)
}

// Without this limit, a large amount would lose whole scoops just to save effort. With it, a lone
// measure such as a scale always goes to its nearest step.
pub fn capped_leeway(measures: [Measure], leeway: Int) -> Int {
  min(leeway, measures[0].size.ticks / 4)
}

// Returns a portion of about `wanted` ticks. It's never empty.
pub fn near(measures: [Measure], wanted: Positive) -> List<Part> {
  claim uses_only(result, measures)
  claim amount(result) > 0 and can_measure(measures, amount(result))

  // It's off by at most half of the largest measure, unless less than that half is wanted.
  claim is_within_half_a_measure(measures, amount(result) - wanted)
    or wanted < amount(result) <= measures[0].size.ticks
  claim if measures is [only] and wanted % only.size.ticks == 0 { amount(result) == wanted }
  claim if can_come_close(measures, wanted) { is_close(amount(result), wanted) }

  chart = Chart(measures, wanted + measures[0].size.ticks)
  leeway = capped_leeway(measures, wanted / total_leeway)
  ticks = chart.easiest_near(wanted, leeway, ticks => if ticks > 0 {
    Effort { scoops: try chart.scoops(ticks) }
  } else {
    none
  })

  // The search could have chosen a whole number of the largest measure, so it does about as well.
  spec rival = nearest_multiple(measures, wanted)
  proof is_whole_grains(measures, rival)
  proof near_multiple_is_exact(measures, wanted, ticks)

  // It has weighed every other amount that's nearer, too.
  prove every other in 1..=wanted + measures[0].size.ticks {
    if can_measure(measures, other) {
      (ticks - wanted).abs() <= max((other - wanted).abs(), leeway)
    }
  } by {
    prove chart.scoops(other) returns _
  }

  chart.portion(Positive(ticks))
}

// Returns one portion for an amount that several add up to. It names each measure once.
pub fn exactly(measures: [Measure], ticks: Int) -> List<Part> {
  require ticks >= 0
  claim amount(result) == ticks and uses_only(result, measures)

  chart = Chart(measures, ticks)
  if chart.scoops(ticks) is not none {
    chart.portion(ticks)
  } else {
    off_the_chart(measures, ticks)
  }
}

// A sum can need more of the smaller measures than a chart reaches, as 100 x 237ml does beside a
// 250ml cup. This takes as much of each measure in turn as leaves a rest that can be made.
fn off_the_chart(measures: [Measure], ticks: Int) -> List<Part> {
  claim amount(result) == ticks and uses_only(result, measures)

  grain = grain_of(measures)
  least = least_by_remainder(measures.map(measure => measure.size.ticks / grain))
  var parts = List<Part>(), left = ticks
  for measure in measures {
    invariant amount(parts) + left == ticks

    size = measure.size.ticks / grain
    var count = spare(least, left / grain) / size
    while spare(least, left / grain - (count + 1) * size) >= 0 { count += 1 }

    if count == 0 { continue }
    parts.push(Part { measure, count })
    left -= count * measure.size.ticks
  }

  if left != 0 { panic("a sum of portions can be made from their measures") }
  parts
}

// How far an amount is above the least that has its remainder. It can be made unless it's below.
fn spare(least: [Int], grains: Int) -> Int { grains - least[grains.floor_mod(least.size)] }

const out_of_reach = 1 << 60

// Returns the least amount that the sizes make, for each remainder after dividing by the first.
fn least_by_remainder(sizes: [Int]) -> List<Int> {
  var least = List.filled(sizes[0], out_of_reach)
  least[0] = 0

  // The smaller sizes often make a larger one, which then adds nothing.
  for size in sizes.sorted() {
    if spare(least, size) >= 0 { continue }

    // Adding a size goes around a cycle of remainders. Two laps include one from its least amount.
    cycles = size.gcd(least.size)
    for start in 0..cycles {
      var at = start
      for _ in 0..2 * least.size / cycles {
        next = if at + size < least.size { at + size } else { at + size - least.size }
        least[next] = min(least[next], least[at] + size)
        at = next
      }
    }
  }

  least
}

// What a cue should come to, in ticks.
pub data Aim {
  share: Int,   // its own share of the total
  wanted: Int,  // what would also make up for all the earlier rounding, which may be less than none
  leeway: Int,  // how far it may be from `wanted`
}

// How far an amount is from being about the cue's own share.
fn stray(share: Int, ticks: Int) -> Int { max((ticks - share).abs() - share / cue_leeway, 0) }

// Divides a portion into a cue for now, and the rest for later. The two are chosen together, so the
// rest can always be measured exactly.
pub fn split(measures: [Measure], whole: [Part], aim: Aim) -> (List<Part>, List<Part>) {
  proved require uses_only(whole, measures) and can_measure(measures, amount(whole))
  proved require not measures.is_empty()
  proved require aim.share >= 0 and 0 <= aim.leeway <= amount(whole) - aim.wanted
  claim amount(result.0) + amount(result.1) == amount(whole)
  claim uses_only(result.0, measures) and uses_only(result.1, measures)
  claim can_measure(measures, amount(result.1))
  claim if aim.wanted == amount(whole) { result.1.is_empty() }
  claim (amount(result.0) - aim.wanted).abs() <= aim.leeway
    or is_nearest_possible(measures, amount(whole), aim.wanted, amount(result.0))
  claim aim.is_met_to_a_step(step_of(measures), amount(result.0))

  proof step_is_a_measure(measures)
  all = measure.ticks_in(whole)
  if aim.wanted == all { return (copy whole, []) }

  chart = Chart(measures, all)
  now = chart.easiest_near(aim.wanted, aim.leeway, ticks => Effort {
    stray: stray(aim.share, ticks),
    scoops: (try chart.scoops(ticks)) + (try chart.scoops(all - ticks)),
  })

  // The chart knows every division that can be measured, so the search has weighed them all.
  prove every other in 0..=all {
    if can_take(measures, all, other) { aim.is_met_no_worse(now, other) }
  } by {
    is_whole_grains(measures, other)
    prove stray(aim.share, other) returns _
    prove chart.scoops(other) returns _
    prove chart.scoops(all - other) returns _
    prove chart.scoops(other) is not none and chart.scoops(all - other) is not none
  }

  proof best_division_is_near(measures, all, aim, now)
  (chart.portion(now), chart.portion(all - now))
}

// What an extra should come to, in ticks.
pub data Extra {
  own: Int,    // the host's extra, scaled
  total: Int,  // the host's total with it, scaled
  ahead: Int,  // how far the cook's total was above the host's before it, which may be below
}

// How far the cook's total is from the host's, once they've added `ticks`.
fn Extra.miss(self, ticks: Int) -> Int { (ticks - @own + @ahead).abs() }

pub fn scoop_extra(measures: [Measure], extra: Extra) -> List<Part> {
  proved require not measures.is_empty() and extra.own >= 0
  claim uses_only(result, measures)
  claim 10 * (amount(result) - extra.own).abs() <= extra.own + 10 * step_of(measures)
  claim (extra.ahead + amount(result) - extra.own).abs()
    <= max(max(extra.total / 50, step_of(measures) / 2), extra.ahead.abs())

  (largest, step) = (measures[0].size.ticks, step_size(measures))
  limit = max(max(extra.total / total_leeway, step / 2), extra.ahead.abs())
  leeway = max(capped_leeway(measures, extra.total / total_leeway), extra.ahead.abs())

  chart = Chart(measures, extra.own + max(largest, step))

  // With uneven scoops, half a step can be far more than the whole total. So an amount that isn't
  // about the extra's own has to leave the total as near as the scoops allow, if not within 2% or
  // no further off.
  nearest = chart.easiest_near(max(extra.own - extra.ahead, 0), 0, ticks => Effort {
    scoops: try chart.scoops(ticks),
  })

  stray_limit = max(max(extra.total / total_leeway, extra.miss(nearest)), extra.ahead.abs())

  // The limits grow with the total, so the search keeps to less than a scoop from the extra's own
  // amount.
  ticks = chart.easiest_near(extra.own, largest - 1, ticks => {
    (off, miss) = (stray(extra.own, ticks), extra.miss(ticks))
    if miss > limit or (off > 0 and miss > stray_limit) { return none }
    Effort { stray: off, drift: max(miss - leeway, 0), scoops: try chart.scoops(ticks) }
  })

  // Each search has weighed one amount that's near enough, so it does about as well.
  spec rival = near_extra(measures, extra)
  proof is_whole_grains(measures, rival)
  prove chart.scoops(rival) returns _
  prove chart.scoops(rival) is not none
  prove extra.miss(rival) returns _
  chart.portion(ticks)
}

fn step_size(measures: [Measure]) -> Int {
  claim result == step_of(measures)

  sizes = measures.map(measure => Int(measure.size.ticks))
  (some(smallest), some(largest)) = (sizes.min(), sizes.max()) else panic("a tally has a measure")
  if sizes.all(size => size % smallest == 0) { smallest } else { largest }
}

// Returns the widest gap between the amounts that `split` could take from `all`. Its work grows
// with `all`.
pub fn widest_step(measures: [Measure], all: Int) -> Int {
  chart = Chart(measures, all)
  var widest = 0, latest = 0
  for grains in 1..=all / 2 / chart.grain {
    ticks = grains * chart.grain
    if chart.scoops(ticks) is none or chart.scoops(all - ticks) is none { continue }
    (widest, latest) = (max(widest, ticks - latest), ticks)
  }

  // The second half mirrors the first.
  max(widest, all - 2 * latest)
}

// Whether the measures make every multiple of `step` up to `all`, each in at most `limit` scoops. A
// chart won't do for this, since it can miss the shortest way to an amount beyond its reach.
pub fn can_make_each(measures: [Measure], step: Positive, all: Int, limit: u8) -> Bool {
  last = all - all % step
  if last == 0 { return true }
  if measures.all(measure => limit * measure.size.ticks < last) { return false }
  grain = grain_of(measures)
  if step % grain != 0 { return false }

  // The fewest scoops for each number of grains, or else one over the limit.
  var fewest = List.filled(last / grain + 1, limit + 1)
  fewest[0] = 0
  for measure in measures {
    size = measure.size.ticks / grain
    for grains in size..fewest.size {
      fewest[grains] = min(fewest[grains], fewest[grains - size] + 1)
    }
  }

  for multiple in 1..=last / step {
    if fewest[multiple * step / grain] > limit { return false }
  }

  true
}

// The fewest scoops that make each amount. Taking the largest scoop first won't do, since that
// can't make 3/4 cup from thirds and quarters.
type Chart {
  measures: [Measure],
  grain: Positive,    // Every measure is a whole number of these.
  fewest: List<u32>,  // by the amount in grains
}

const impossible: u32 = 1 << 30

// A chart stops at twice the largest measure and this many grains more, which bounds the work for
// one cue. The largest measure takes care of anything beyond it.
const spare_grains = 1_024

// This is enough for a liter jug beside a 1 ml spoon and a 1/16 tsp.
const max_grains_in_a_measure = 16_000

fn grain_of(measures: [Measure]) -> Positive {
  claim result == common_grain(measures)

  var grain = 0
  for measure in measures { grain = grain.gcd(measure.size.ticks) }

  Positive(grain)
}

// Whether a chart of these measures, in any order, or of any few of them, is quick to make.
pub fn can_combine(measures: [Measure]) -> Bool {
  measures.all(measure => measure.size.ticks / grain_of(measures) <= max_grains_in_a_measure)
}

fn Chart.new(measures: [Measure], most_ticks: Int) -> Chart {
  claim result.measures == measures
  claim result.is_right_up_to(most_ticks)

  grain = grain_of(measures)
  sizes = measures.map(measure => measure.size.ticks / grain)
  var fewest = List.filled(min(most_ticks / grain, 2 * sizes[0] + spare_grains) + 1, impossible)
  if fewest.size > impossible { panic("a cook's scoops have to be ones that can combine") }
  proof grain_divides(measures)
  fewest[0] = 0
  for at, size in sizes {
    invariant every grains, scoops in fewest { is_charted(measures, at, grain, grains, scoops) }

    for grains in size..fewest.size {
      invariant every other, scoops in fewest {
        is_charted(measures, if other < grains { at + 1 } else { at }, grain, other, scoops)
      }

      fewest[grains] = min(fewest[grains], fewest[grains - size] + 1)
    }
  }

  Chart { measures, grain, fewest }
}

// How many of the largest measure bring an amount down to where the chart covers it.
fn Chart.bulk(self, ticks: Int) -> Int {
  beyond = ticks - (@fewest.size - 1) * @grain
  if beyond > 0 { beyond.ceil_div(@measures[0].size.ticks) } else { 0 }
}

// Returns none if the chart knows no way to make exactly this amount.
fn Chart.scoops(self, ticks: Int) -> Int? {
  claim if @is_right_up_to(0) and result is not none { can_measure(@measures, ticks) }
  claim if @is_right_up_to(max(ticks, 0)) and can_measure(@measures, ticks) { result is not none }

  bulk = @bulk(ticks)
  rest = ticks - bulk * @measures[0].size.ticks
  proof chart_agrees(self, ticks, bulk)
  if rest < 0 or rest % @grain != 0 { return none }
  fewest = @fewest[rest / @grain]
  if fewest == impossible { none } else { bulk + fewest }
}

// Makes an amount that `scoops` knows a way to make.
fn Chart.portion(self, ticks: Int) -> List<Part> {
  require ticks >= 0
  claim amount(result) == ticks
  claim uses_only(result, @measures)

  var parts = List<Part>(), left = ticks
  while left > 0 {
    invariant left >= 0 and amount(parts) + left == ticks

    part = @first_part(left)
    left -= part.count * part.measure.size.ticks
    parts.push(part)
  }

  parts
}

// Returns as much of the earliest measure as a shortest way to make `ticks` can have.
fn Chart.first_part(self, ticks: Positive) -> Part {
  claim @measures.has(result.measure)
  claim result.count * result.measure.size.ticks <= ticks

  measure = @measures.first_where(measure => @is_on_the_way(ticks, measure, 1))
    else panic("the chart knows a way to make this amount")
  bulk = @bulk(ticks)
  var count: Positive = if bulk > 0 and @is_on_the_way(ticks, measure, bulk) { bulk } else { 1 }
  while @is_on_the_way(ticks, measure, count + 1) { count += 1 }

  Part { measure, count }
}

fn Chart.is_on_the_way(self, ticks: Int, measure: Measure, count: Int) -> Bool {
  rest = ticks - count * measure.size.ticks
  rest >= 0 and @scoops(rest) is some(scoops) and @scoops(ticks) == scoops + count
}

// What counts against an amount. Keeping a cue to its own share comes first, then keeping a total
// from drifting, and then saving scoops.
data Effort { stray: Int = 0, drift: Int = 0, scoops: Int }

fn Effort.is_at_most(self, other: Effort) -> Bool {
  (@stray, @drift, @scoops) <= (other.stray, other.drift, other.scoops)
}

// Returns the amount with the least effort among those within `leeway` ticks of `wanted`, or else
// the nearest that's possible, which some amount has to be. A tie goes to the nearer, and then the
// larger.
fn Chart.easiest_near(self, wanted: Int, leeway: Int, effort: fn(Int) -> Effort?) -> Int {
  claim effort(result) is not none
  claim every other: Int {
    if other % @grain == 0 and effort(other) returns some(rival) {
      (result - wanted).abs() <= max((other - wanted).abs(), leeway)
        and ((other - wanted).abs() > leeway
          or (effort(result) is some(least) and least.stray <= rival.stray))
    }
  }

  var below = wanted - wanted.floor_mod(@grain), above = below + @grain
  var best: (Int, Effort)? = none
  loop {
    invariant below <= wanted < above and below % @grain == 0 and above % @grain == 0
    invariant if best is some((chosen, least)) { effort(chosen) == least }
    invariant every other: Int {
      if other % @grain == 0 and effort(other) returns some(rival) {
        if best is some((chosen, least)) {
          (chosen - wanted).abs() <= max((other - wanted).abs(), leeway)
            and (other <= below or above <= other or least.stray <= rival.stray)
        } else {
          other <= below or above <= other
        }
      }
    }

    ticks = if above - wanted <= wanted - below { above } else { below }
    if best is some((chosen, _)) and (ticks - wanted).abs() > leeway { return chosen }
    if effort(ticks) is some(found) and not (best is some((_, least)) and least.is_at_most(found)) {
      best = (ticks, found)
    }

    if ticks == above { above += @grain } else { below -= @grain }
  }
}
