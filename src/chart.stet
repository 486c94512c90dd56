// Which amounts some measures can make, and in how few scoops.
//
// Each function takes measures of one dimension. The largest is first, and the rest are in order of
// preference.
part proofs/chart

import ./fraction { Positive }
import ./measure { Measure, Part, amount, uses_only }
import ./quantity

// The amounts that the search considers: any mix of measures up to a chart's reach, and any number
// of the largest on top of that.
pub spec fn can_measure(measures: [Measure], ticks: Int) -> Bool {
  decreases max(ticks, 0)

  if ticks <= 0 or measures.is_empty() { return ticks == 0 }
  if ticks > reach(measures) { return can_measure(measures, ticks - measures[0].size.ticks) }
  any measure in measures { can_measure(measures, ticks - measure.size.ticks) }
}

pub spec fn reach(measures: [Measure]) -> Int {
  if measures.is_empty() {
    0
  } else {
    2 * measures[0].size.ticks + spare_grains * common_grain(measures)
  }
}

pub spec fn common_grain(measures: [Measure]) -> Int {
  claim 0 <= result <= quantity.max_ticks

  last = measures.last() else return 0
  common_grain(measures[..measures.size - 1]).gcd(last.size.ticks)
}

// The fewest scoops that make each amount. Taking the largest scoop first won't do, since that
// can't make 3/4 cup from thirds and quarters.
pub type Chart {
  pub readonly measures: [Measure],
  pub readonly grain: Positive,  // Every measure is a whole number of these.
  fewest: List<u32>,             // by the amount in grains
}

const impossible: u32 = 1 << 30

// A chart stops at twice the largest measure and this many grains more, which bounds the work for
// one cue. The largest measure takes care of anything beyond it.
const spare_grains = 1_024

// This is enough for a liter jug beside a 1 ml spoon and a 1/16 tsp.
const max_grains_in_a_measure = 16_000

pub fn grain_of(measures: [Measure]) -> Positive {
  claim result == common_grain(measures)
  claim every measure in measures { measure.size.ticks % result == 0 }

  var grain = 0
  for measure in measures { grain = grain.gcd(measure.size.ticks) }

  Positive(grain)
}

// Whether a chart of these measures, in any order, or of any few of them, is quick to make.
pub fn can_combine(measures: [Measure]) -> Bool {
  measures.all(measure => measure.size.ticks / grain_of(measures) <= max_grains_in_a_measure)
}

pub fn Chart.new(measures: [Measure], most_ticks: Int) -> Chart {
  claim result.measures == measures
  claim result.is_right_up_to(most_ticks)

  grain = grain_of(measures)
  top = min(most_ticks / grain, 2 * (measures[0].size.ticks / grain) + spare_grains)
  Chart { measures, grain, fewest: fewest_scoops(measures, grain, top) }
}

// Returns the fewest scoops that make each number of grains up to `top`, or else `impossible`.
fn fewest_scoops(measures: [Measure], grain: Positive, top: Int) -> List<u32> {
  proved require every measure in measures { measure.size.ticks % grain == 0 }
  claim result.size == top + 1 and 1 <= result.size <= impossible
  claim every grains, scoops in result {
    is_charted(measures, measures.size, grain, grains, scoops)
  }

  if top >= impossible { panic("a cook's scoops have to be ones that can combine") }
  var fewest = List.filled(top + 1, impossible)
  fewest[0] = 0
  for at, measure in measures {
    invariant every grains, scoops in fewest { is_charted(measures, at, grain, grains, scoops) }

    size = measure.size.ticks / grain
    for grains in size..fewest.size {
      invariant every other, scoops in fewest {
        is_charted(measures, if other < grains { at + 1 } else { at }, grain, other, scoops)
      }

      fewest[grains] = min(fewest[grains], fewest[grains - size] + 1)
    }
  }

  fewest
}

// How many of the largest measure bring an amount down to where the chart covers it.
fn Chart.bulk(self, ticks: Int) -> Int {
  beyond = ticks - (@fewest.size - 1) * @grain
  if beyond > 0 { beyond.ceil_div(@measures[0].size.ticks) } else { 0 }
}

// Returns none if the chart knows no way to make exactly this amount.
pub fn Chart.scoops(self, ticks: Int) -> Int? {
  claim if @is_right_up_to(0) and result is not none { can_measure(@measures, ticks) }
  claim if @is_right_up_to(max(ticks, 0)) and can_measure(@measures, ticks) { result is not none }

  bulk = @bulk(ticks)
  rest = ticks - bulk * @measures[0].size.ticks
  proof chart_agrees(self, ticks, bulk)
  if rest < 0 or rest % @grain != 0 { return none }
  fewest = @fewest[rest / @grain]
  if fewest == impossible { none } else { bulk + fewest }
}

// Makes an amount that `scoops` knows a way to make.
pub fn Chart.portion(self, ticks: Int) -> List<Part> {
  require ticks >= 0
  claim amount(result) == ticks
  claim uses_only(result, @measures)

  var parts = List<Part>(), left = ticks
  while left > 0 {
    invariant left >= 0 and amount(parts) + left == ticks

    part = @first_part(left)
    left -= part.count * part.measure.size.ticks
    parts.push(part)
  }

  parts
}

// Returns as much of the earliest measure as a shortest way to make `ticks` can have.
fn Chart.first_part(self, ticks: Positive) -> Part {
  claim @measures.has(result.measure)
  claim result.count * result.measure.size.ticks <= ticks

  measure = @measures.first_where(measure => @is_on_the_way(ticks, measure, 1))
    else panic("the chart knows a way to make this amount")
  bulk = @bulk(ticks)
  var count: Positive = if bulk > 0 and @is_on_the_way(ticks, measure, bulk) { bulk } else { 1 }
  while @is_on_the_way(ticks, measure, count + 1) { count += 1 }

  Part { measure, count }
}

fn Chart.is_on_the_way(self, ticks: Int, measure: Measure, count: Int) -> Bool {
  rest = ticks - count * measure.size.ticks
  rest >= 0 and @scoops(rest) is some(scoops) and @scoops(ticks) == scoops + count
}

// What counts against an amount. Keeping a cue to its own share comes first, then keeping a total
// from drifting, and then saving scoops.
pub data Effort { stray: Int = 0, drift: Int = 0, scoops: Int }

fn Effort.is_at_most(self, other: Effort) -> Bool {
  (@stray, @drift, @scoops) <= (other.stray, other.drift, other.scoops)
}

// Returns the amount with the least effort among those within `leeway` ticks of `wanted`, or else
// the nearest that's possible, which some amount has to be. A tie goes to the nearer, and then the
// larger.
pub fn Chart.easiest_near(self, wanted: Int, leeway: Int, effort: fn(Int) -> Effort?) -> Int {
  claim effort(result) is not none
  claim every other: Int {
    if other % @grain == 0 and effort(other) returns some(rival) {
      (result - wanted).abs() <= max((other - wanted).abs(), leeway)
        and ((other - wanted).abs() > leeway
          or (effort(result) is some(least) and least.stray <= rival.stray))
    }
  }

  var below = wanted - wanted.floor_mod(@grain), above = below + @grain
  var best: (Int, Effort)? = none
  loop {
    invariant below <= wanted < above and below % @grain == 0 and above % @grain == 0
    invariant if best is some((chosen, least)) { effort(chosen) == least }
    invariant every other: Int {
      if other % @grain == 0 and effort(other) returns some(rival) {
        if best is some((chosen, least)) {
          (chosen - wanted).abs() <= max((other - wanted).abs(), leeway)
            and (other <= below or above <= other or least.stray <= rival.stray)
        } else {
          other <= below or above <= other
        }
      }
    }

    ticks = if above - wanted <= wanted - below { above } else { below }
    if best is some((chosen, _)) and (ticks - wanted).abs() > leeway { return chosen }
    if effort(ticks) is some(found) and not (best is some((_, least)) and least.is_at_most(found)) {
      best = (ticks, found)
    }

    if ticks == above { above += @grain } else { below -= @grain }
  }
}

// Returns the widest gap between the amounts that a cue could take from `all`. Its work grows
// with `all`.
pub fn widest_gap(measures: [Measure], all: Int) -> Int {
  chart = Chart(measures, all)
  var widest = 0, latest = 0
  for grains in 1..=all / 2 / chart.grain {
    ticks = grains * chart.grain
    if chart.scoops(ticks) is none or chart.scoops(all - ticks) is none { continue }
    (widest, latest) = (max(widest, ticks - latest), ticks)
  }

  // The second half mirrors the first.
  max(widest, all - 2 * latest)
}

// Whether the measures make an amount in at most `limit` scoops. A Chart won't do for this or the
// next, since it can miss the shortest way to an amount beyond its reach.
pub fn can_make(measures: [Measure], ticks: Positive, limit: Int) -> Bool {
  if is_too_much(measures, ticks, limit) { return false }
  grain = grain_of(measures)
  ticks % grain == 0 and fewest_scoops(measures, grain, ticks / grain)[ticks / grain] <= limit
}

// Whether they make every multiple of `unit` up to `all`, each in at most `limit` scoops.
pub fn can_make_multiples(measures: [Measure], unit: Positive, all: Int, limit: Int) -> Bool {
  count = all / unit
  if count == 0 { return true }
  if is_too_much(measures, count * unit, limit) { return false }
  grain = grain_of(measures)
  if unit % grain != 0 { return false }

  fewest = fewest_scoops(measures, grain, count * unit / grain)
  for multiple in 1..=count {
    if fewest[multiple * unit / grain] > limit { return false }
  }

  true
}

// Ruling these amounts out first bounds the search.
fn is_too_much(measures: [Measure], ticks: Int, limit: Int) -> Bool {
  measures.all(measure => limit * measure.size.ticks < ticks)
}
