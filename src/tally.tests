import ./fraction { Fraction }
import ./quantity { tick_rate }
import ./samples { Scoop, cups_and_spoons, drawer, measures_of, quantity_of }

fn in_equal_cues(measures: [Measure], total: Str, cues: fraction.Positive) -> List<Text> {
  var tally = Tally(measures, quantity_of(total).ticks)
  List.filled_by(cues, cue => measure.portion_text(tally.catch_up(Fraction(cue + 1, cues))))
}

test "later cues make up for earlier rounding" {
  expect in_equal_cues(measures_of(:scale, "1g"), "100g", 3)
    == ["33g on the scale", "34g on the scale", "33g on the scale"]
  expect in_equal_cues(measures_of(:piece, "1"), "2", 3) == ["1", "nothing", "1"]
}

test "a cue uses smaller scoops than the list does" {
  expect in_equal_cues(measures_of(:scoop, cups_and_spoons), "1cup", 3)
    == ["1 x 1/3cup", "1 x 1/3cup", "1 x 1/3cup"]
}

test "a cue never leaves a rest that can't be measured" {
  // A third is nearest to half of 3/4 cup, but these scoops can't make the 5/12 that it leaves.
  expect in_equal_cues(measures_of(:scoop, "1/3cup 1/4cup"), "3/4cup", 2)
    == ["2 x 1/4cup", "1 x 1/4cup"]
}

test "a cue leaves the spoonful that the host keeps back" {
  var tally = Tally(measures_of(:scoop, cups_and_spoons), quantity_of("2cup").ticks)
  _ = tally.catch_up(Fraction(31, 32))
  expect measure.portion_text(tally.catch_up(fraction.all)) == "1 x 1tbsp"
}

test "a later cue saves scoops too, and a large one makes up for that" {
  var tally = Tally(measures_of(:scoop, cups_and_spoons), quantity_of("8cup").ticks)
  expect [25, 48, 75].map(used => measure.portion_text(tally.catch_up(Fraction(used, 100))))
    == ["2 x 1cup", "2 x 1cup", "2 x 1cup"]
}

type Milliliters = Int where 1 <= it <= 100_000
type Weight = Int where 1 <= it <= 100

// Plays cues whose shares are in proportion to `weights`, and checks that the cook is never further
// from the host's pace than `allowed` says, given the lesser of what's due and what should be left.
fn expect_to_keep_pace(
  measures: [Measure],
  ml: Milliliters,
  weights: [Weight],
  allowed: fn(Int) -> Int,
) {
  var tally = Tally(measures, ml * tick_rate), added = 0
  (total, whole) = (measure.ticks_in(tally.listed), weights.sum(weight => Int(weight)))
  for cues in 1..=weights.size {
    used = weights[..cues].sum(weight => Int(weight))
    due = total * used / whole
    was_ahead = added > due
    portion = tally.catch_up(Fraction(used, whole))
    added += measure.ticks_in(portion)
    if was_ahead and portion.is_empty() { continue }  // The cook can't take any back out.

    // `due` is itself rounded to a tick.
    expect (added - due).abs() <= allowed(min(due, total - due)) + 1
  }

  expect added == total
}

test "with any scoops, a cook stays within half of the largest" (
  scoop: Scoop,
  scoops: List<Scoop>,
  ml: Milliliters,
  weights: List<Weight>,
  last: Weight,
) {
  measures = drawer(scoops + [scoop])
  expect_to_keep_pace(measures, ml, weights + [last], _ => measures[0].size.ticks / 2)
}

test "with the usual scoops, a cook stays within 1/8 tsp, or 5% of what's due and what's left" (
  ml: Milliliters,
  weights: List<Weight>,
  last: Weight,
) {
  measures = measures_of(:scoop, cups_and_spoons)
  expect_to_keep_pace(
    measures,
    ml,
    weights + [last],
    lesser => max(quantity_of("1/8tsp").ticks, lesser / 20),
  )
}

test "a tiny cue adds nothing while an earlier one has left the cook ahead" {
  var tally = Tally(measures_of(:scoop, cups_and_spoons), quantity_of("8cup").ticks)
  expect measure.portion_text(tally.catch_up(Fraction(4_800, 10_000))) == "4 x 1cup"
  expect tally.catch_up(Fraction(4_802, 10_000)).is_empty()
}

test "a tiny cue adds a scoop if the cook would otherwise fall over 5% behind" {
  var tally = Tally(measures_of(:scoop, cups_and_spoons), 74 * tick_rate)
  expect [11, 69, 70].map(used => measure.portion_text(tally.catch_up(Fraction(used, 165))))
    == ["1 x 1tsp", "1 x 1tbsp + 2 x 1tsp", "1 x 1/4tsp"]
}

test "a thousand tiny cues don't drift" {
  spoon = measures_of(:scoop, "1tbsp")
  expect_to_keep_pace(spoon, 480, List.filled(1_000, Weight(1)), _ => spoon[0].size.ticks / 2)
}

type Pinches = Int where 1 <= it <= 3_200

test "scoops of any size up to a liter keep pace too" (
  size: Pinches,
  sizes: List<Pinches>,
  ml: Milliliters,
  weights: [Weight; 4],
) {
  measures =
    (sizes + [size]).sorted().reversed().flat_map(pinches => measures_of(:scoop, "{pinches}pinch"))
  expect_to_keep_pace(measures, ml, weights, _ => measures[0].size.ticks / 2)
}

test "a scale, pieces and a guess stay within half a step" (
  ml: Milliliters,
  weights: List<Weight>,
  last: Weight,
) {
  for measures in [
    measures_of(:scale, "1g"),
    measures_of(:scale, "1/8oz"),
    measures_of(:scale, "0.005kg"),
    measures_of(:piece, "1"),
    measures_of(:piece, "1/4"),
    measures_of(:eye, "1pinch"),
    measures_of(:eye, "0.05oz"),
  ] {
    expect_to_keep_pace(measures, ml, weights + [last], _ => measures[0].size.ticks / 2)
  }
}

// In each of these, every scoop is a whole number of the last.
const even_drawers: [Str] = [
  cups_and_spoons,
  "1cup 1tbsp",
  "1cup 1/4cup",
  "1tbsp 1tsp",
  "1l 250ml 15ml 5ml",
  "100ml 1ml",
]

// Plays a small cue after each large one, and then the rest. Each has to be within 10% of its own
// share, plus `step`, and to leave the cook within 5% of the host's share, or half of `step`.
fn expect_fair_cues(measures: [Measure], step: Int, ml: Milliliters, pairs: [(Weight, Weight)]) {
  var weights = List<Int>()
  for (large, small) in pairs { weights.extend([20 * large, small]) }

  weights.push(500)
  var tally = Tally(measures, ml * tick_rate), used = 0, added = 0
  (total, whole) = (measure.ticks_in(tally.listed), weights.sum())
  for weight in weights {
    used += weight
    ticks = measure.ticks_in(tally.catch_up(Fraction(used, whole)))
    expect 10 * (ticks * whole - total * weight).abs() <= total * weight + 10 * step * whole

    added += ticks
    due = total * used / whole
    expect (added - due).abs() <= max(min(due, total - due) / 20, step / 2) + 1
  }
}

type Bowlful = Int where 1 <= it <= 3_000

test "a cue is within 10% of its own share, plus the smallest scoop if they're even" (
  ml: Bowlful,
  pairs: List<(Weight, Weight)>,
) {
  for scoops in even_drawers {
    measures = measures_of(:scoop, scoops)
    expect_fair_cues(measures, measures[measures.size - 1].size.ticks, ml, pairs)
  }
}

test "with any scoops, a cue is within 10% of its own share, plus the largest" (
  scoop: Scoop,
  scoops: List<Scoop>,
  ml: Bowlful,
  pairs: List<(Weight, Weight)>,
) {
  measures = drawer(scoops + [scoop])
  expect_fair_cues(measures, measures[0].size.ticks, ml, pairs)
}

test "two thousand small extras don't pile up" {
  (kind, sizes, step): (measure.Kind, Str, Str) = each(
    (:scoop, cups_and_spoons, "1/4tsp"),
    (:scoop, "1cup 1tbsp", "1tbsp"),
    (:scoop, "1/3cup 1/4cup", "1/3cup"),
    (:scale, "5g", "5g"),
  )
  (half_step, extra) = (quantity_of(step).ticks / 2, each(1, 7, 14, 75, 140) * tick_rate / 10)
  var wanted = 240 * tick_rate, added = 0, tally = Tally(measures_of(kind, sizes), 240 * tick_rate)
  added += measure.ticks_in(tally.catch_up(fraction.all))
  for _ in 0..2_000 {
    wanted += extra
    added += measure.ticks_in(tally.add_extra(wanted))
    expect (added - wanted).abs() <= max(if kind is :scoop { wanted / 50 } else { 0 }, half_step)
  }

  expect measure.ticks_in(tally.total_portion()) == added
}
