// The rules for a list, a cue and an extra: each is near the amount that's wanted, and in few
// scoops. chart.stet and remainders.stet do the searching.
//
// Each function takes measures of one dimension. The largest is first, and the rest are in order of
// preference.
part proofs/portions

import ./chart {
  Chart, Effort, add_largest, can_measure, common_grain, is_whole_grains, last_scoop, reach,
}
import ./fraction { Positive }
import ./measure { Measure, Part, amount, uses_only }
import ./remainders

// To save scoops, an amount may be off by one part in this many. A cue gets more room than a total,
// since later cues make up for it.
const total_leeway = 50
const cue_leeway = 10

pub spec fn is_within_half_a_measure(measures: [Measure], miss: Int) -> Bool {
  any measure in measures { 2 * miss.abs() <= measure.size.ticks }
}

// Whether an amount is within 20%, which is the most that a scooped or weighed list may be off by.
pub spec fn is_close(ticks: Int, wanted: Int) -> Bool {
  100 * (ticks - wanted).abs() <= 20 * wanted
}

pub spec fn can_come_close(measures: [Measure], wanted: Int) -> Bool {
  any ticks: Int { can_measure(measures, ticks) and is_close(ticks, wanted) }
}

// Whether `ticks` can be measured out of `all`, and leaves a rest that can be too.
spec fn can_take(measures: [Measure], all: Int, ticks: Int) -> Bool {
  can_measure(measures, ticks) and can_measure(measures, all - ticks)
}

// A *step* is how coarse the measures may force a cue to be, as on a scale. It's the smallest
// measure if each of the others is a whole number of that, and otherwise the largest.
pub spec fn step_of(measures: [Measure]) -> Int {
  claim result >= 0

  sizes = measures.map(measure => Int(measure.size.ticks))
  smallest = sizes.min() else return 0
  if every size in sizes { size % smallest == 0 } { smallest } else { sizes.max() else smallest }
}

// Whether `now` is as near to `wanted` as any amount that can be taken out of `all`.
pub spec fn is_nearest_possible(measures: [Measure], all: Int, wanted: Int, now: Int) -> Bool {
  every other in 0..=all {
    if can_take(measures, all, other) { (now - wanted).abs() <= (other - wanted).abs() }
  }
}

// Without this limit, a large amount would lose whole scoops just to save effort. With it, a lone
// measure such as a scale always goes to its nearest step.
pub fn capped_leeway(measures: [Measure], leeway: Int) -> Int {
  min(leeway, measures[0].size.ticks / 4)
}

// Returns a portion of about `wanted` ticks. It's never empty.
pub fn near(measures: [Measure], wanted: Positive) -> List<Part> {
  claim uses_only(result, measures)
  claim amount(result) > 0 and can_measure(measures, amount(result))

  // It's off by at most half of the largest measure, unless less than that half is wanted.
  claim is_within_half_a_measure(measures, amount(result) - wanted)
    or wanted < amount(result) <= measures[0].size.ticks
  claim if measures is [only] and wanted % only.size.ticks == 0 { amount(result) == wanted }
  claim if can_come_close(measures, wanted) { is_close(amount(result), wanted) }

  chart = Chart(measures, wanted + measures[0].size.ticks)
  leeway = capped_leeway(measures, wanted / total_leeway)
  ticks = chart.easiest_near(wanted, leeway, ticks => if ticks > 0 {
    Effort { scoops: try chart.scoops(ticks) }
  } else {
    none
  })

  // The search could have chosen a whole number of the largest measure, so it does about as well.
  spec rival = nearest_multiple(measures, wanted)
  proof is_whole_grains(measures, rival)
  proof near_multiple_is_exact(measures, wanted, ticks)

  // It has weighed every other amount that's nearer, too.
  prove every other in 1..=wanted + measures[0].size.ticks {
    if can_measure(measures, other) {
      (ticks - wanted).abs() <= max((other - wanted).abs(), leeway)
    }
  } by {
    prove chart.scoops(other) returns _
  }

  chart.portion(Positive(ticks))
}

// Returns one portion for an amount that several add up to. It names each measure once.
pub fn exactly(measures: [Measure], ticks: Int) -> List<Part> {
  require ticks >= 0
  claim amount(result) == ticks and uses_only(result, measures)

  chart = Chart(measures, ticks)
  if chart.scoops(ticks) is not none {
    chart.portion(ticks)
  } else {
    remainders.off_the_chart(measures, ticks)
  }
}

// What a cue should come to, in ticks.
pub data Aim {
  share: Int,   // its own share of the total
  wanted: Int,  // what would also make up for all the earlier rounding, which may be less than none
  leeway: Int,  // how far it may be from `wanted`
}

// How far an amount is from being about the cue's own share.
fn stray(share: Int, ticks: Int) -> Int { max((ticks - share).abs() - share / cue_leeway, 0) }

// Divides a portion into a cue for now, and the rest for later. The two are chosen together, so the
// rest can always be measured exactly.
pub fn split(measures: [Measure], whole: [Part], aim: Aim) -> (List<Part>, List<Part>) {
  proved require uses_only(whole, measures) and can_measure(measures, amount(whole))
  proved require not measures.is_empty()
  proved require aim.share >= 0 and 0 <= aim.leeway <= amount(whole) - aim.wanted
  claim amount(result.0) + amount(result.1) == amount(whole)
  claim uses_only(result.0, measures) and uses_only(result.1, measures)
  claim can_measure(measures, amount(result.1))
  claim if aim.wanted == amount(whole) { result.1.is_empty() }
  claim (amount(result.0) - aim.wanted).abs() <= aim.leeway
    or is_nearest_possible(measures, amount(whole), aim.wanted, amount(result.0))
  claim aim.is_met_to_a_step(step_of(measures), amount(result.0))

  proof step_is_a_measure(measures)
  all = measure.ticks_in(whole)
  if aim.wanted == all { return (copy whole, []) }

  chart = Chart(measures, all)
  now = chart.easiest_near(aim.wanted, aim.leeway, ticks => Effort {
    stray: stray(aim.share, ticks),
    scoops: (try chart.scoops(ticks)) + (try chart.scoops(all - ticks)),
  })

  // The chart knows every division that can be measured, so the search has weighed them all.
  prove every other in 0..=all {
    if can_take(measures, all, other) { aim.is_met_no_worse(now, other) }
  } by {
    is_whole_grains(measures, other)
    prove stray(aim.share, other) returns _
    prove chart.scoops(other) returns _
    prove chart.scoops(all - other) returns _
    prove chart.scoops(other) is not none and chart.scoops(all - other) is not none
  }

  proof best_division_is_near(measures, all, aim, now)
  (chart.portion(now), chart.portion(all - now))
}

// What an extra should come to, in ticks.
pub data Extra {
  own: Int,    // the host's extra, scaled
  total: Int,  // the host's total with it, scaled
  ahead: Int,  // how far the cook's total was above the host's before it, which may be below
}

// How far the cook's total is from the host's, once they've added `ticks`.
fn Extra.miss(self, ticks: Int) -> Int { (ticks - @own + @ahead).abs() }

pub fn scoop_extra(measures: [Measure], extra: Extra) -> List<Part> {
  proved require not measures.is_empty() and extra.own >= 0
  claim uses_only(result, measures)
  claim 10 * (amount(result) - extra.own).abs() <= extra.own + 10 * step_of(measures)
  claim (extra.ahead + amount(result) - extra.own).abs()
    <= max(max(extra.total / 50, step_of(measures) / 2), extra.ahead.abs())

  (largest, step) = (measures[0].size.ticks, step_size(measures))
  limit = max(max(extra.total / total_leeway, step / 2), extra.ahead.abs())
  leeway = max(capped_leeway(measures, extra.total / total_leeway), extra.ahead.abs())

  chart = Chart(measures, extra.own + max(largest, step))

  // With uneven scoops, half a step can be far more than the whole total. So an amount that isn't
  // about the extra's own has to leave the total as near as the scoops allow, if not within 2% or
  // no further off.
  nearest = chart.easiest_near(max(extra.own - extra.ahead, 0), 0, ticks => Effort {
    scoops: try chart.scoops(ticks),
  })

  stray_limit = max(max(extra.total / total_leeway, extra.miss(nearest)), extra.ahead.abs())

  // The limits grow with the total, so the search keeps to less than a scoop from the extra's own
  // amount.
  ticks = chart.easiest_near(extra.own, largest - 1, ticks => {
    (off, miss) = (stray(extra.own, ticks), extra.miss(ticks))
    if miss > limit or (off > 0 and miss > stray_limit) { return none }
    Effort { stray: off, drift: max(miss - leeway, 0), scoops: try chart.scoops(ticks) }
  })

  // Each search has weighed one amount that's near enough, so it does about as well.
  spec rival = near_extra(measures, extra)
  proof is_whole_grains(measures, rival)
  prove chart.scoops(rival) returns _
  prove chart.scoops(rival) is not none
  prove extra.miss(rival) returns _
  chart.portion(ticks)
}

fn step_size(measures: [Measure]) -> Int {
  claim result == step_of(measures)

  sizes = measures.map(measure => Int(measure.size.ticks))
  (some(smallest), some(largest)) = (sizes.min(), sizes.max()) else panic("a tally has a measure")
  if sizes.all(size => size % smallest == 0) { smallest } else { largest }
}
