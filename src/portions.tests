import ./quantity { tick_rate }
import ./samples { Scoop, cups_and_spoons, drawer, measures_of, quantity_of, reachable }

fn scooped(scoops: Str, wanted: Str) -> Text {
  measure.portion_text(near(measures_of(:scoop, scoops), quantity_of(wanted).ticks))
}

expect scooped(cups_and_spoons, "2-3/4cup") == "2 x 1cup + 1 x 1/2cup + 1 x 1/4cup"
expect scooped(cups_and_spoons, "2/3cup") == "2 x 1/3cup"
expect scooped(cups_and_spoons, "4tsp") == "1 x 1tbsp + 1 x 1tsp"
expect scooped("1/3cup 1/4cup", "3/4cup") == "3 x 1/4cup"

test "a sliver isn't worth another spoon" {
  expect scooped(cups_and_spoons, each("236ml", "244ml")) == "1 x 1cup"
}

test "the smallest and the largest amounts are measured" {
  expect scooped(cups_and_spoons, "0.001ml") == "1 x 1/4tsp"
  expect scooped(cups_and_spoons, "4000-1/2cup") == "4000 x 1cup + 1 x 1/2cup"
}

test "a scale shows the nearest step" {
  portion = near(measures_of(:scale, "5g"), quantity_of("998g").ticks)
  expect measure.portion_text(portion) == "1000g on the scale"
}

type Milliliters = Int where 1 <= it <= 1_200

test "a total is the easiest within 2%, or else the nearest" (
  first: Scoop,
  others: List<Scoop>,
  ml: Milliliters,
) {
  (measures, wanted) = (drawer(others + [first]), ml * tick_rate)
  portion = near(measures, wanted)
  (miss, scoops) = ((measure.ticks_in(portion) - wanted).abs(), portion.sum(part => part.count))
  allowed = min(wanted / 50, measures[0].size.ticks / 4)
  for other, other_scoops in reachable(measures, wanted + measures[0].size.ticks) {
    other_miss = (other - wanted).abs()
    if other_miss <= allowed { expect miss <= allowed and scoops <= other_scoops }
    if miss > allowed { expect miss <= other_miss }
  }
}

test "no scoop is partly filled twice in one portion" (
  first: Scoop,
  others: List<Scoop>,
  ml: Milliliters,
) {
  measures = measure.with_fills(drawer(others + [first]))
  fills = near(measures, ml * tick_rate).filter(part => part.measure.kind is :fill(_))
  for fill in fills {
    expect fill.count == 1 and fills.count(other => other.measure.kind == fill.measure.kind) == 1
  }
}

fn summed(scoops: Str, sum: Str) -> Text {
  measure.portion_text(exactly(measures_of(:scoop, scoops), quantity_of(sum).ticks))
}

expect summed("1cup 1/4cup", "9/4cup") == "2 x 1cup + 1 x 1/4cup"
expect summed("250ml 237ml", "24700ml") == "4 x 250ml + 100 x 237ml"
expect exactly(measures_of(:scoop, "1cup"), 0).is_empty()

type Repeats = Int where 0 <= it <= 200

test "any sum of scoops and fills is one portion, which names each tool and its fill once" (
  first: Milliliters,
  others: [Milliliters?; 3],
  has_fills: Bool,
  repeats: [Repeats; 16],
) {
  sizes = (others.filter_map(ml => ml) + [first]).sorted().reversed()
  scoops = sizes.flat_map(ml => measures_of(:scoop, "{ml}ml"))
  measures = if has_fills { measure.with_fills(scoops) } else { scoops }
  var sum = 0
  for at, tool in measures { sum += repeats[at] * tool.size.ticks }

  // A chart knows most sums, so the other way gets each one too.
  for portion in [exactly(measures, sum), remainders.off_the_chart(measures, sum)] {
    expect measure.ticks_in(portion) == sum
    for part in portion {
      expect portion.count(other => other.measure == part.measure) == 1
      if part.measure.kind is :fill(_) {
        expect part.count == 1
          and portion.count(other => other.measure.kind == part.measure.kind) == 1
      }
    }
  }
}

fn extra_on(scoops: Str, own: Str, total: Str, ml_ahead: Int = 0) -> Text {
  extra = Extra {
    own: quantity_of(own).ticks,
    total: quantity_of(total).ticks,
    ahead: ml_ahead * tick_rate,
  }

  measure.portion_text(scoop_extra(measures_of(:scoop, scoops), extra))
}

test "an extra saves a spoon, but not whole cups" {
  expect extra_on(cups_and_spoons, each("230ml", "250ml"), "5cup") == "1 x 1cup"
  expect extra_on(cups_and_spoons, "20cup", "120cup") == "20 x 1cup"
}

test "an extra keeps to its own amount, unless the total would drift past its limit" {
  expect extra_on(cups_and_spoons, "1cup", "5cup", ml_ahead: each(-40, 40)) == "1 x 1cup"
  expect extra_on("1cup 1tbsp", "10ml", "1l", ml_ahead: 15) == "1 x 1tbsp"
  expect extra_on("1cup 1tbsp", "10ml", "1l", ml_ahead: 16) == "nothing"
}

type Lead = Int where -60 <= it <= 60

test "no other extra within the limits is nearer its own amount, or as good in fewer scoops" (
  first: Scoop,
  others: List<Scoop>,
  ml: Milliliters,
  earlier_ml: Milliliters,
  lead: Lead,
) {
  measures = drawer(others + [first])
  (largest, smallest) = (measures[0].size.ticks, measures[measures.size - 1].size.ticks)
  scoop = if measures.all(tool => tool.size.ticks % smallest == 0) { smallest } else { largest }
  (own, ahead) = (ml * tick_rate / each(1, 20), lead * tick_rate)
  total = own + earlier_ml * tick_rate
  allowed = max(max(total / 50, scoop / 2), ahead.abs())

  portion = scoop_extra(measures, Extra { own, total, ahead })
  error = measure.ticks_in(portion) - own
  expect 10 * error.abs() <= own + 10 * scoop and (ahead + error).abs() <= allowed

  var rivals = reachable(measures, own + 2 * largest)
  rivals[0] = 0
  least_miss = rivals.keys().map(rival => (ahead + rival - own).abs()).min() else panic("no amount")
  near_enough = max(max(total / 50, least_miss), ahead.abs())
  expect error.abs() <= own / 10 or (ahead + error).abs() <= near_enough
  for rival, scoops in rivals {
    (rival_error, rival_miss) = ((rival - own).abs(), (ahead + rival - own).abs())
    if rival_miss > allowed or (rival_error > own / 10 and rival_miss > near_enough) { continue }
    expect error.abs() <= max(rival_error, own / 10)
    if rival_error <= min(own / 10, largest - 1)
        and rival_miss <= max(min(total / 50, largest / 4), ahead.abs()) {
      expect portion.sum(part => part.count) <= scoops
    }
  }
}
