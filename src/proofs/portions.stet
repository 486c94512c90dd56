// Why some amount that can be measured is always near the one that's wanted.
part of portions

// Two multiples of a lone measure are equal, unless they're a whole measure apart.
proof fn near_multiple_is_exact(measures: [Measure], wanted: Int, ticks: Int) {
  require not measures.is_empty(), can_measure(measures, ticks)
  claim if measures is [only]
      and wanted % only.size.ticks == 0
      and (ticks - wanted).abs() < only.size.ticks {
    ticks == wanted
  }

  is_whole_grains(measures, ticks)
  if measures is [only] { prove common_grain(measures) == only.size.ticks }
}

// A total that can always be had, so the one that's chosen has to do about as well.
spec fn nearest_multiple(measures: [Measure], wanted: Int) -> Int {
  require not measures.is_empty(), wanted > 0
  claim result > 0 and can_measure(measures, result)
  claim 2 * (result - wanted).abs() <= measures[0].size.ticks
    or wanted < result == measures[0].size.ticks

  largest = measures[0].size.ticks
  count = max((2 * wanted + largest) / (2 * largest), 1)
  proof add_largest(measures, 0, count)
  count * largest
}

proof fn more_make_as_much(few: [Measure], more: [Measure], ticks: Int) {
  require every measure in few { more.has(measure) }
  require can_measure(few, ticks), ticks <= reach(more)
  claim can_measure(more, ticks)
  decreases max(ticks, 0)

  if ticks > 0 { more_make_as_much(few, more, ticks - last_scoop(few, ticks)) }
}

// More measures can make the same total, unless it's beyond their reach. Then it's so large that a
// whole number of the largest will do.
pub proof fn more_come_as_close(few: [Measure], more: [Measure], wanted: Int) {
  require not more.is_empty(), every measure in few { more.has(measure) }
  require wanted > 0, can_come_close(few, wanted)
  claim can_come_close(more, wanted)

  prove every total: Int {
    if can_measure(few, total) and is_close(total, wanted) { can_come_close(more, wanted) }
  } by {
    if total <= reach(more) {
      more_make_as_much(few, more, total)
    } else {
      prove is_close(nearest_multiple(more, wanted), wanted)
    }
  }
}

pub proof fn step_is_a_measure(measures: [Measure]) {
  require not measures.is_empty()
  claim any measure in measures { measure.size.ticks == step_of(measures) }
  claim divides_each(step_of(measures), measures)
    or every measure in measures { measure.size.ticks <= step_of(measures) }
}

spec fn divides_each(step: Int, measures: [Measure]) -> Bool {
  step > 0 and every measure in measures { measure.size.ticks % step == 0 }
}

// If each measure is a whole number of one of them, they make just the multiples of that one.
proof fn multiples_are_measurable(measures: [Measure], step: Int, ticks: Int) {
  require divides_each(step, measures), any measure in measures { measure.size.ticks == step }
  require ticks >= 0
  claim can_measure(measures, ticks) == (ticks % step == 0)
  decreases ticks

  if ticks == 0 { return }
  if can_measure(measures, ticks) {
    multiples_are_measurable(measures, step, ticks - last_scoop(measures, ticks))
  } else if ticks > reach(measures) {
    multiples_are_measurable(measures, step, ticks - measures[0].size.ticks)
  } else if ticks >= step {
    multiples_are_measurable(measures, step, ticks - step)
  }
}

pub proof fn finer_measure_will_do(measures: [Measure], finer: Measure, ticks: Int) {
  require measures is [only] and only.size.ticks % finer.size.ticks == 0
  require can_measure(measures, ticks)
  claim ticks % finer.size.ticks == 0 and can_measure([finer], ticks)

  multiples_are_measurable(measures, measures[0].size.ticks, ticks)
  multiples_are_measurable([finer], finer.size.ticks, ticks)
}

// Two ways to divide `all`: measure it out a scoop at a time, and stop either side of `ticks`.
spec fn stops_around(measures: [Measure], all: Int, ticks: Int) -> (Int, Int) {
  require can_measure(measures, all), 0 <= ticks < all
  claim 0 <= result.0 <= ticks < result.1 <= all
  claim can_take(measures, all, result.0) and can_take(measures, all, result.1)
  claim any measure in measures { result.1 - result.0 == measure.size.ticks }
  decreases all

  before = all - last_scoop(measures, all)
  if ticks < before { stops_around(measures, before, ticks) } else { (before, all) }
}

// Two ways to divide `all` that are either side of `ticks`, and at most a step apart.
spec fn divisions_around(measures: [Measure], all: Int, ticks: Int) -> (Int, Int) {
  require can_measure(measures, all), 0 <= ticks < all
  claim 0 <= result.0 <= ticks < result.1 <= all and result.1 - result.0 <= step_of(measures)
  claim can_take(measures, all, result.0) and can_take(measures, all, result.1)

  step = step_of(measures)
  proof step_is_a_measure(measures)
  if not divides_each(step, measures) { return stops_around(measures, all, ticks) }
  below = ticks - ticks % step
  proof multiples_are_measurable(measures, step, all)
  proof multiples_are_measurable(measures, step, below)
  proof multiples_are_measurable(measures, step, all - below)
  proof multiples_are_measurable(measures, step, below + step)
  proof multiples_are_measurable(measures, step, all - below - step)
  (below, below + step)
}

// An extra that can always be had, so the one that's chosen has to do about as well.
spec fn near_extra(measures: [Measure], extra: Extra) -> Int {
  require not measures.is_empty(), extra.own >= 0
  claim result >= 0 and can_measure(measures, result)
  claim (result - extra.own).abs() <= step_of(measures)
  claim (extra.ahead + result - extra.own).abs() <= max(step_of(measures) / 2, extra.ahead.abs())

  proof add_largest(measures, 0, extra.own + 1)

  (below, above) = divisions_around(measures, (extra.own + 1) * measures[0].size.ticks, extra.own)
  wanted = extra.own - extra.ahead
  if above - wanted <= wanted - below { above } else { below }
}

// Whether the search could choose `now` when `other` is possible too.
spec fn Aim.is_met_no_worse(self, now: Int, other: Int) -> Bool {
  (now - @wanted).abs() <= max((other - @wanted).abs(), @leeway)
    and ((other - @wanted).abs() > @leeway
      or (now - @share).abs() <= max((other - @share).abs(), @share / 10))
}

// What follows when the possible amounts are at most a step apart. A cue leaves the cook within the
// leeway or half a step, unless they're further ahead already. And if they were about that near
// before it, it's near its own share.
pub spec fn Aim.is_met_to_a_step(self, step: Int, now: Int) -> Bool {
  ((now - @wanted).abs() <= max(@leeway, step / 2) or (@wanted < 0 and now == 0))
    and if @share >= 0 and (@share - @wanted).abs() <= max(@leeway + @share / 20 + 1, step / 2) {
      (now - @share).abs() <= @share / 10 + step
    }
}

proof fn best_division_is_near(measures: [Measure], all: Int, aim: Aim, now: Int) {
  require not measures.is_empty(), can_measure(measures, all), 0 <= now <= all
  require aim.wanted < all, 0 <= aim.leeway <= all - aim.wanted
  require every other in 0..=all {
    if can_take(measures, all, other) { aim.is_met_no_worse(now, other) }
  }

  claim aim.is_met_to_a_step(step_of(measures), now)

  step_is_a_measure(measures)
  if aim.wanted < 0 {
    prove can_take(measures, all, 0)
  } else {
    (below, above) = divisions_around(measures, all, aim.wanted)
    prove aim.is_met_no_worse(now, below) and aim.is_met_no_worse(now, above)
  }

  // If it were over a step too far from its share, its neighbor on that side would have won.
  if now > 0 {
    prove aim.is_met_no_worse(now, divisions_around(measures, all, now - 1).0)
  }

  if now < all {
    prove aim.is_met_no_worse(now, divisions_around(measures, all, now).1)
  }
}
