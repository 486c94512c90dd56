import ./portions { near }
import ./quantity { tick_rate }
import ./samples { Scoop, drawer, measures_of, quantity_of, reachable }

type Milliliters = Int where 1 <= it <= 1_200

test "the widest gap between the ways to divide a total is the one that a plain search finds" (
  first: Scoop,
  others: List<Scoop>,
  ml: Milliliters,
) {
  measures = drawer(others + [first])
  all = measure.ticks_in(near(measures, ml * tick_rate))
  found = reachable(measures, all)
  ways = ([0, all] + found.keys().filter(ticks => found.has(all - ticks))).sorted()
  gaps = List.filled_by(ways.size - 1, at => ways[at + 1] - ways[at])
  expect widest_gap(measures, all) == gaps.max()
}

type Limit = u8 where 1 <= it <= 20

test "scoops make an amount, or each multiple up to it, just when a plain search finds few enough" (
  scoops: List<Scoop>,
  unit: Scoop,
  limit: Limit,
) {
  (measures, size) = (drawer(scoops), quantity_of(unit.size).ticks)
  found = reachable(measures, 2_000 * tick_rate)
  var has_each = true
  for count in 1..=min(2_000 * tick_rate / size, 200) {
    expect can_make_multiples(measures, size, count * size - 1, limit) == has_each
    has_this = found.get(count * size) is some(fewest) and fewest <= limit
    expect can_make(measures, count * size, limit) == has_this
    has_each = has_each and has_this
    expect can_make_multiples(measures, size, count * size, limit) == has_each
  }
}

test "the shortest way to an amount may have none of the largest scoop" {
  (measures, twelve) = (measures_of(:scoop, "250ml 237ml"), quantity_of("2844ml").ticks)
  expect can_make(measures, twelve, 12) and can_make_multiples(measures, twelve, twelve, 12)
}
