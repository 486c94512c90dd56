// Why a chart knows every amount that can be measured.
part of chart

proof fn grain_divides(measures: [Measure]) {
  require not measures.is_empty()
  claim common_grain(measures) >= 1
  claim every measure in measures { measure.size.ticks % common_grain(measures) == 0 }

  rest = measures[..measures.size - 1]
  if not rest.is_empty() { grain_divides(rest) }
}

pub proof fn is_whole_grains(measures: [Measure], ticks: Int) {
  require not measures.is_empty(), can_measure(measures, ticks)
  claim common_grain(measures) >= 1 and ticks % common_grain(measures) == 0
  decreases max(ticks, 0)

  grain_divides(measures)
  if ticks > 0 {
    scoop = last_scoop(measures, ticks)
    is_whole_grains(measures, ticks - scoop)
  }
}

// The size of the last scoop in one way to measure an amount.
pub spec fn last_scoop(measures: [Measure], ticks: Int) -> Int {
  require ticks > 0, can_measure(measures, ticks)
  claim result > 0 and can_measure(measures, ticks - result)
  claim any measure in measures { measure.size.ticks == result }
  claim ticks <= reach(measures) or result == measures[0].size.ticks

  if ticks > reach(measures) { return measures[0].size.ticks }
  (measures.first_where(measure => can_measure(measures, ticks - measure.size.ticks))
    else measures[0]).size.ticks
}

pub proof fn add_largest(measures: [Measure], ticks: Int, count: Int) {
  require not measures.is_empty(), can_measure(measures, ticks), count >= 0
  claim can_measure(measures, ticks + count * measures[0].size.ticks)

  if count > 0 { add_largest(measures, ticks, count - 1) }
}

proof fn remove_largest(measures: [Measure], ticks: Int, count: Int) {
  require not measures.is_empty(), can_measure(measures, ticks), count >= 0
  require count == 0 or ticks - (count - 1) * measures[0].size.ticks > reach(measures)
  claim can_measure(measures, ticks - count * measures[0].size.ticks)

  if count > 0 { remove_largest(measures, ticks, count - 1) }
}

// Whether the first `count` measures can make an amount. A chart takes in one measure at a time.
spec fn first_can_make(measures: [Measure], count: Int, ticks: Int) -> Bool {
  decreases max(count, 0) + max(ticks, 0)

  if ticks <= 0 or count <= 0 or count > measures.size { return ticks == 0 }
  first_can_make(measures, count - 1, ticks)
    or first_can_make(measures, count, ticks - measures[count - 1].size.ticks)
}

proof fn add_one_of_first(measures: [Measure], count: Int, ticks: Int, at: Int) {
  require 0 <= at < count <= measures.size, first_can_make(measures, count, ticks)
  claim first_can_make(measures, count, ticks + measures[at].size.ticks)
  decreases count + max(ticks, 0)

  if at == count - 1 { return }
  if first_can_make(measures, count - 1, ticks) {
    add_one_of_first(measures, count - 1, ticks, at)
  } else {
    add_one_of_first(measures, count, ticks - measures[count - 1].size.ticks, at)
  }
}

proof fn what_first_make_is_measurable(measures: [Measure], count: Int, ticks: Int) {
  require 0 <= count <= measures.size,
    ticks <= reach(measures),
    first_can_make(measures, count, ticks)
  claim can_measure(measures, ticks)
  decreases count + max(ticks, 0)

  if ticks <= 0 { return }
  if first_can_make(measures, count - 1, ticks) {
    what_first_make_is_measurable(measures, count - 1, ticks)
  } else {
    what_first_make_is_measurable(measures, count, ticks - measures[count - 1].size.ticks)
  }
}

proof fn all_make_what_is_measurable(measures: [Measure], ticks: Int) {
  require can_measure(measures, ticks)
  claim first_can_make(measures, measures.size, ticks)
  decreases max(ticks, 0)

  if ticks <= 0 { return }
  scoop = last_scoop(measures, ticks)
  all_make_what_is_measurable(measures, ticks - scoop)
  if measures.find_where(measure => measure.size.ticks == scoop) is some(at) {
    add_one_of_first(measures, measures.size, ticks - scoop, at)
  }
}

// Whether `scoops` is right as the chart's entry for `grains`, once it has `count` measures.
spec fn is_charted(measures: [Measure], count: Int, grain: Int, grains: Int, scoops: Int) -> Bool {
  if first_can_make(measures, count, grains * grain) {
    scoops <= grains
  } else {
    scoops == impossible
  }
}

spec fn Chart.top(self) -> Int { (@fewest.size - 1) * @grain }

spec fn Chart.is_right_up_to(self, most_ticks: Int) -> Bool {
  not @measures.is_empty()
    and @grain == common_grain(@measures)
    and 1 <= @fewest.size <= impossible
    and @top() <= reach(@measures)
    and (@top() == reach(@measures) or most_ticks < @top() + @grain)
    and every grains, scoops in @fewest {
      is_charted(@measures, @measures.size, @grain, grains, scoops)
    }
}

spec fn Chart.has_entry_for(self, ticks: Int) -> Bool {
  ticks >= 0
    and ticks % @grain == 0
    and @fewest.get(ticks / @grain) is some(scoops)
    and scoops != impossible
}

proof fn chart_agrees(chart: Chart, ticks: Int, bulk: Int) {
  require not chart.measures.is_empty()
  require if ticks > chart.top() {
    bulk == (ticks - chart.top()).ceil_div(chart.measures[0].size.ticks)
  } else {
    bulk == 0
  }

  spec rest = ticks - bulk * chart.measures[0].size.ticks
  claim if chart.is_right_up_to(0) and chart.has_entry_for(rest) {
    can_measure(chart.measures, ticks)
  }

  claim if chart.is_right_up_to(max(ticks, 0)) and can_measure(chart.measures, ticks) {
    chart.has_entry_for(rest)
  }

  measures = chart.measures
  if chart.is_right_up_to(0) and chart.has_entry_for(rest) {
    what_first_make_is_measurable(measures, measures.size, rest)
    add_largest(measures, rest, bulk)
  }

  if chart.is_right_up_to(max(ticks, 0)) and can_measure(measures, ticks) {
    is_whole_grains(measures, ticks)
    remove_largest(measures, ticks, bulk)
    all_make_what_is_measurable(measures, rest)
  }
}
