// Why a chart knows every amount that can be measured, and why one is always near.
part of portions

proof fn grain_divides(measures: [Measure]) {
  require not measures.is_empty()
  claim common_grain(measures) >= 1
  claim every measure in measures { measure.size.ticks % common_grain(measures) == 0 }

  rest = measures[..measures.size - 1]
  if not rest.is_empty() { grain_divides(rest) }
}

proof fn is_whole_grains(measures: [Measure], ticks: Int) {
  require not measures.is_empty(), can_measure(measures, ticks)
  claim common_grain(measures) >= 1 and ticks % common_grain(measures) == 0
  decreases max(ticks, 0)

  grain_divides(measures)
  if ticks > 0 {
    step = last_step(measures, ticks)
    is_whole_grains(measures, ticks - step)
  }
}

// Two multiples of a lone measure are equal, unless they're a whole measure apart.
proof fn near_multiple_is_exact(measures: [Measure], wanted: Int, ticks: Int) {
  require not measures.is_empty(), can_measure(measures, ticks)
  claim if measures is [only]
      and wanted % only.size.ticks == 0
      and (ticks - wanted).abs() < only.size.ticks {
    ticks == wanted
  }

  is_whole_grains(measures, ticks)
  if measures is [only] { prove common_grain(measures) == only.size.ticks }
}

// The size of the last scoop in one way to measure an amount.
spec fn last_step(measures: [Measure], ticks: Int) -> Int {
  require ticks > 0, can_measure(measures, ticks)
  claim result > 0 and can_measure(measures, ticks - result)
  claim any measure in measures { measure.size.ticks == result }
  claim ticks <= reach(measures) or result == measures[0].size.ticks

  if ticks > reach(measures) { return measures[0].size.ticks }
  (measures.first_where(measure => can_measure(measures, ticks - measure.size.ticks))
    else measures[0]).size.ticks
}

proof fn add_largest(measures: [Measure], ticks: Int, count: Int) {
  require not measures.is_empty(), can_measure(measures, ticks), count >= 0
  claim can_measure(measures, ticks + count * measures[0].size.ticks)

  if count > 0 { add_largest(measures, ticks, count - 1) }
}

// A total that can always be had, so the one that's chosen has to do about as well.
spec fn nearest_multiple(measures: [Measure], wanted: Int) -> Int {
  require not measures.is_empty(), wanted > 0
  claim result > 0 and can_measure(measures, result)
  claim 2 * (result - wanted).abs() <= measures[0].size.ticks
    or wanted < result == measures[0].size.ticks

  largest = measures[0].size.ticks
  count = max((2 * wanted + largest) / (2 * largest), 1)
  proof add_largest(measures, 0, count)
  count * largest
}

proof fn more_make_as_much(few: [Measure], more: [Measure], ticks: Int) {
  require every measure in few { more.has(measure) }
  require can_measure(few, ticks), ticks <= reach(more)
  claim can_measure(more, ticks)
  decreases max(ticks, 0)

  if ticks > 0 { more_make_as_much(few, more, ticks - last_step(few, ticks)) }
}

// More measures can make the same total, unless it's beyond their reach. Then it's so large that a
// whole number of the largest will do.
pub proof fn more_come_as_close(few: [Measure], more: [Measure], wanted: Int) {
  require not more.is_empty(), every measure in few { more.has(measure) }
  require wanted > 0, can_come_close(few, wanted)
  claim can_come_close(more, wanted)

  prove every total: Int {
    if can_measure(few, total) and is_close(total, wanted) { can_come_close(more, wanted) }
  } by {
    if total <= reach(more) {
      more_make_as_much(few, more, total)
    } else {
      prove is_close(nearest_multiple(more, wanted), wanted)
    }
  }
}

pub proof fn step_is_a_measure(measures: [Measure]) {
  require not measures.is_empty()
  claim any measure in measures { measure.size.ticks == step_of(measures) }
  claim divides_each(step_of(measures), measures)
    or every measure in measures { measure.size.ticks <= step_of(measures) }
}

spec fn divides_each(step: Int, measures: [Measure]) -> Bool {
  step > 0 and every measure in measures { measure.size.ticks % step == 0 }
}

// If each measure is a whole number of one of them, they make just the multiples of that one.
proof fn multiples_are_measurable(measures: [Measure], step: Int, ticks: Int) {
  require divides_each(step, measures), any measure in measures { measure.size.ticks == step }
  require ticks >= 0
  claim can_measure(measures, ticks) == (ticks % step == 0)
  decreases ticks

  if ticks == 0 { return }
  if can_measure(measures, ticks) {
    multiples_are_measurable(measures, step, ticks - last_step(measures, ticks))
  } else if ticks > reach(measures) {
    multiples_are_measurable(measures, step, ticks - measures[0].size.ticks)
  } else if ticks >= step {
    multiples_are_measurable(measures, step, ticks - step)
  }
}

pub proof fn finer_measure_will_do(measures: [Measure], finer: Measure, ticks: Int) {
  require measures is [only] and only.size.ticks % finer.size.ticks == 0
  require can_measure(measures, ticks)
  claim ticks % finer.size.ticks == 0 and can_measure([finer], ticks)

  multiples_are_measurable(measures, measures[0].size.ticks, ticks)
  multiples_are_measurable([finer], finer.size.ticks, ticks)
}

// Two ways to divide `all`: measure it out a scoop at a time, and stop either side of `ticks`.
spec fn stops_around(measures: [Measure], all: Int, ticks: Int) -> (Int, Int) {
  require can_measure(measures, all), 0 <= ticks < all
  claim 0 <= result.0 <= ticks < result.1 <= all
  claim can_take(measures, all, result.0) and can_take(measures, all, result.1)
  claim any measure in measures { result.1 - result.0 == measure.size.ticks }
  decreases all

  before = all - last_step(measures, all)
  if ticks < before { stops_around(measures, before, ticks) } else { (before, all) }
}

// Two ways to divide `all` that are either side of `ticks`, and at most a step apart.
spec fn divisions_around(measures: [Measure], all: Int, ticks: Int) -> (Int, Int) {
  require can_measure(measures, all), 0 <= ticks < all
  claim 0 <= result.0 <= ticks < result.1 <= all and result.1 - result.0 <= step_of(measures)
  claim can_take(measures, all, result.0) and can_take(measures, all, result.1)

  step = step_of(measures)
  proof step_is_a_measure(measures)
  if not divides_each(step, measures) { return stops_around(measures, all, ticks) }
  below = ticks - ticks % step
  proof multiples_are_measurable(measures, step, all)
  proof multiples_are_measurable(measures, step, below)
  proof multiples_are_measurable(measures, step, all - below)
  proof multiples_are_measurable(measures, step, below + step)
  proof multiples_are_measurable(measures, step, all - below - step)
  (below, below + step)
}

// An extra that can always be had, so the one that's chosen has to do about as well.
spec fn near_extra(measures: [Measure], extra: Extra) -> Int {
  require not measures.is_empty(), extra.own >= 0
  claim result >= 0 and can_measure(measures, result)
  claim (result - extra.own).abs() <= step_of(measures)
  claim (extra.ahead + result - extra.own).abs() <= max(step_of(measures) / 2, extra.ahead.abs())

  proof add_largest(measures, 0, extra.own + 1)

  (below, above) = divisions_around(measures, (extra.own + 1) * measures[0].size.ticks, extra.own)
  wanted = extra.own - extra.ahead
  if above - wanted <= wanted - below { above } else { below }
}

// Whether the search could choose `now` when `other` is possible too.
spec fn Aim.is_met_no_worse(self, now: Int, other: Int) -> Bool {
  (now - @wanted).abs() <= max((other - @wanted).abs(), @leeway)
    and ((other - @wanted).abs() > @leeway
      or (now - @share).abs() <= max((other - @share).abs(), @share / 10))
}

// What follows when the possible amounts are at most a step apart. A cue leaves the cook within the
// leeway or half a step, unless they're further ahead already. And if they were about that near
// before it, it's near its own share.
pub spec fn Aim.is_met_to_a_step(self, step: Int, now: Int) -> Bool {
  ((now - @wanted).abs() <= max(@leeway, step / 2) or (@wanted < 0 and now == 0))
    and if @share >= 0 and (@share - @wanted).abs() <= max(@leeway + @share / 20 + 1, step / 2) {
      (now - @share).abs() <= @share / 10 + step
    }
}

proof fn best_division_is_near(measures: [Measure], all: Int, aim: Aim, now: Int) {
  require not measures.is_empty(), can_measure(measures, all), 0 <= now <= all
  require aim.wanted < all, 0 <= aim.leeway <= all - aim.wanted
  require every other in 0..=all {
    if can_take(measures, all, other) { aim.is_met_no_worse(now, other) }
  }

  claim aim.is_met_to_a_step(step_of(measures), now)

  step_is_a_measure(measures)
  if aim.wanted < 0 {
    prove can_take(measures, all, 0)
  } else {
    (below, above) = divisions_around(measures, all, aim.wanted)
    prove aim.is_met_no_worse(now, below) and aim.is_met_no_worse(now, above)
  }

  // If it were over a step too far from its share, its neighbor on that side would have won.
  if now > 0 {
    prove aim.is_met_no_worse(now, divisions_around(measures, all, now - 1).0)
  }

  if now < all {
    prove aim.is_met_no_worse(now, divisions_around(measures, all, now).1)
  }
}

proof fn remove_largest(measures: [Measure], ticks: Int, count: Int) {
  require not measures.is_empty(), can_measure(measures, ticks), count >= 0
  require count == 0 or ticks - (count - 1) * measures[0].size.ticks > reach(measures)
  claim can_measure(measures, ticks - count * measures[0].size.ticks)

  if count > 0 { remove_largest(measures, ticks, count - 1) }
}

// Whether the first `count` measures can make an amount. A chart takes in one measure at a time.
spec fn first_can_make(measures: [Measure], count: Int, ticks: Int) -> Bool {
  decreases max(count, 0) + max(ticks, 0)

  if ticks <= 0 or count <= 0 or count > measures.size { return ticks == 0 }
  first_can_make(measures, count - 1, ticks)
    or first_can_make(measures, count, ticks - measures[count - 1].size.ticks)
}

proof fn add_one_of_first(measures: [Measure], count: Int, ticks: Int, at: Int) {
  require 0 <= at < count <= measures.size, first_can_make(measures, count, ticks)
  claim first_can_make(measures, count, ticks + measures[at].size.ticks)
  decreases count + max(ticks, 0)

  if at == count - 1 { return }
  if first_can_make(measures, count - 1, ticks) {
    add_one_of_first(measures, count - 1, ticks, at)
  } else {
    add_one_of_first(measures, count, ticks - measures[count - 1].size.ticks, at)
  }
}

proof fn what_first_make_is_measurable(measures: [Measure], count: Int, ticks: Int) {
  require 0 <= count <= measures.size,
    ticks <= reach(measures),
    first_can_make(measures, count, ticks)
  claim can_measure(measures, ticks)
  decreases count + max(ticks, 0)

  if ticks <= 0 { return }
  if first_can_make(measures, count - 1, ticks) {
    what_first_make_is_measurable(measures, count - 1, ticks)
  } else {
    what_first_make_is_measurable(measures, count, ticks - measures[count - 1].size.ticks)
  }
}

proof fn all_make_what_is_measurable(measures: [Measure], ticks: Int) {
  require can_measure(measures, ticks)
  claim first_can_make(measures, measures.size, ticks)
  decreases max(ticks, 0)

  if ticks <= 0 { return }
  step = last_step(measures, ticks)
  all_make_what_is_measurable(measures, ticks - step)
  if measures.find_where(measure => measure.size.ticks == step) is some(at) {
    add_one_of_first(measures, measures.size, ticks - step, at)
  }
}

// Whether `scoops` is right as the chart's entry for `grains`, once it has `count` measures.
spec fn is_charted(measures: [Measure], count: Int, grain: Int, grains: Int, scoops: Int) -> Bool {
  if first_can_make(measures, count, grains * grain) {
    scoops <= grains
  } else {
    scoops == impossible
  }
}

spec fn Chart.top(self) -> Int { (@fewest.size - 1) * @grain }

spec fn Chart.is_right_up_to(self, most_ticks: Int) -> Bool {
  not @measures.is_empty()
    and @grain == common_grain(@measures)
    and 1 <= @fewest.size <= impossible
    and @top() <= reach(@measures)
    and (@top() == reach(@measures) or most_ticks < @top() + @grain)
    and every grains, scoops in @fewest {
      is_charted(@measures, @measures.size, @grain, grains, scoops)
    }
}

spec fn Chart.has_entry_for(self, ticks: Int) -> Bool {
  ticks >= 0
    and ticks % @grain == 0
    and @fewest.get(ticks / @grain) is some(scoops)
    and scoops != impossible
}

proof fn chart_agrees(chart: Chart, ticks: Int, bulk: Int) {
  require not chart.measures.is_empty()
  require if ticks > chart.top() {
    bulk == (ticks - chart.top()).ceil_div(chart.measures[0].size.ticks)
  } else {
    bulk == 0
  }

  spec rest = ticks - bulk * chart.measures[0].size.ticks
  claim if chart.is_right_up_to(0) and chart.has_entry_for(rest) {
    can_measure(chart.measures, ticks)
  }

  claim if chart.is_right_up_to(max(ticks, 0)) and can_measure(chart.measures, ticks) {
    chart.has_entry_for(rest)
  }

  measures = chart.measures
  if chart.is_right_up_to(0) and chart.has_entry_for(rest) {
    what_first_make_is_measurable(measures, measures.size, rest)
    add_largest(measures, rest, bulk)
  }

  if chart.is_right_up_to(max(ticks, 0)) and can_measure(measures, ticks) {
    is_whole_grains(measures, ticks)
    remove_largest(measures, ticks, bulk)
    all_make_what_is_measurable(measures, rest)
  }
}
