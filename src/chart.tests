import ./portions { near }
import ./quantity { tick_rate }
import ./samples { Scoop, drawer, measures_of, quantity_of, reachable }

type Milliliters = Int where 1 <= it <= 1_200

test "the widest step is the widest gap between the ways to divide a total" (
  first: Scoop,
  others: List<Scoop>,
  ml: Milliliters,
) {
  measures = drawer(others + [first])
  all = measure.ticks_in(near(measures, ml * tick_rate))
  found = reachable(measures, all)
  ways = ([0, all] + found.keys().filter(ticks => found.has(all - ticks))).sorted()
  gaps = List.filled_by(ways.size - 1, at => ways[at + 1] - ways[at])
  expect widest_step(measures, all) == gaps.max()
}

type Limit = u8 where 1 <= it <= 20

test "scoops make each step of a total just when a plain search finds few enough" (
  scoops: List<Scoop>,
  step: Scoop,
  limit: Limit,
) {
  (measures, size) = (drawer(scoops), quantity_of(step.size).ticks)
  found = reachable(measures, 2_000 * tick_rate)
  var has_each = true
  for count in 1..=min(2_000 * tick_rate / size, 200) {
    expect can_make_each(measures, size, count * size - 1, limit) == has_each
    has_each = has_each and found.get(count * size) is some(fewest) and fewest <= limit
    expect can_make_each(measures, size, count * size, limit) == has_each
  }
}

test "the shortest way to an amount may have none of the largest scoop" {
  twelve = quantity_of("2844ml").ticks
  expect can_make_each(measures_of(:scoop, "250ml 237ml"), twelve, twelve, 12)
}
