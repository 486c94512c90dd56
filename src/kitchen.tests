// Which tools are chosen, in the order of kitchen.stet's rules.
import ./playing { play, play_cues }
import ./reading { read_portion, size_of }
import ./samples {
  Scale, Scoop, cups_and_spoons, drawer, ingredient_of, kitchen_of, measures_of, quantity_of,
  reachable, shelf,
}

// Starts a kitchen's tally of an amount that serves `host_servings`.
fn tally_of(kitchen: Kitchen, host_amount: Str, host_servings: Servings = 4) -> Tally {
  kitchen.start_tally(ingredient_of("food {host_amount}"), host_servings)
}

fn total(kitchen: Kitchen, host_amount: Str) -> Text {
  measure.portion_text(tally_of(kitchen, host_amount).listed)
}

fn half_of(kitchen: Kitchen, host_amount: Str) -> Text {
  var tally = tally_of(kitchen, host_amount)
  measure.portion_text(tally.catch_up(Fraction(1, 2)))
}

const flour = "250g 1cup=125g"

type Decigrams = Int where 1 <= it <= 100_000
type Percent = Int where 1 <= it <= 99

// Jugs, and spoons that only a metric cook prefers.
table Oddment | size: Str {
  liter       | "1l"
  pint        | "2cup"
  true_cup    | "237ml"
  large_spoon | "15ml"
  small_spoon | "5ml"
}

data Cupboard { system: System, scoops: [Scoop?; 6], oddments: [Oddment?; 3], scales: [Scale?; 2] }

fn Cupboard.kitchen(self) -> Kitchen {
  oddments = measures_of(:scoop, @oddments.filter_map(oddment => oddment?.size).join(" "))
  scoops = drawer(@scoops.filter_map(scoop => scoop)) + oddments
  Kitchen {
    servings: 4,
    system: @system,
    tools: scoops + shelf(@scales.filter_map(scale => scale)),
  }
}

const sample_ml = [4, 20, 60, 100, 240, 250, 450, 960, 3_000]

// **The first way to pass, or else the best.**

test "a cook who owns both weighs in metric, and scoops in US units" {
  expect total(kitchen_of(6, :metric, cups_and_spoons, "1g 1/8oz"), flour) == "375g on the scale"
  expect total(kitchen_of(6, :us, cups_and_spoons, "1g 1/8oz"), flour) == "3 x 1cup"
  expect total(kitchen_of(6, :us, cups_and_spoons, "1g 1/8oz"), "250g") == "13-1/4oz on the scale"
}

test "a density turns a volume into a weight, and a weight into a volume" {
  expect total(kitchen_of(4, :metric, "", "1g"), "2cup 1cup=125g") == "250g on the scale"
  expect total(kitchen_of(2, :metric, "", "1g"), "2cup 1cup=340g") == "340g on the scale"
  expect total(kitchen_of(8, :us, cups_and_spoons), "340g 1cup=340g") == "2 x 1cup"
}

test "scoops in the preferred units come first, and stand alone if they're handy" {
  scoops = "1cup 1/4cup 100ml 20ml"
  expect total(kitchen_of(4, :metric, "{scoops} 5ml"), "1cup") == "2 x 100ml + 2 x 20ml"
  expect total(kitchen_of(4, :metric, scoops), "1cup") == "1 x 1cup"
  expect total(kitchen_of(4, :us, scoops), "300ml") == "1 x 1cup + 1 x 1/4cup"
  expect total(kitchen_of(4, :metric, cups_and_spoons), "120ml") == "1 x 1/2cup"
}

test "a scale in other units is tried after the scoops in the cook's own" {
  kitchen = kitchen_of(4, :metric, "15ml 5ml", each("0.05oz", "100g 0.05oz"))
  expect total(kitchen, "30g 1ml=1g") == "2 x 15ml"
}

test "each of a cook's scales is tried, whichever they name first" {
  (host_amount, system, scales, listed): (Str, System, Str, Str) = each(
    ("7g", :us, "1/4oz 0.1oz", "1/4oz"),
    ("5g", :metric, "5g 2g", "5g"),
    ("5g", :us, "5g 1/8oz", "5g"),
    ("3g", :metric, "2g 0.1oz", "0.1oz"),
    ("103g", :metric, "5g 1g", "103g"),
  )
  for order in [scales, scales.words().list().reversed().join(" ")] {
    expect total(kitchen_of(4, system, "", order), host_amount) == "{listed} on the scale"
  }
}

test "of scales that do as well, one in the cook's units wins, and then the finest" {
  expect total(kitchen_of(4, :us, "", "1g 1/4oz 1/8oz"), "103g") == "3-5/8oz on the scale"

  // None of these can divide the total, so they're ranked.
  expect total(kitchen_of(4, :us, "", "7g 1/4oz"), "7g") == "1/4oz on the scale"
  expect total(kitchen_of(4, :us, "", "7g 6.9g"), "7g") == "6.9g on the scale"
}

test "the order of a cook's tools makes no difference" {
  kitchen = kitchen_of(3, each(System.all), "1tbsp 15ml 240ml 1cup 8floz 5ml 1tsp", "1g 0.001kg")
  host_amount = each("2cup", "4tsp", "80g")
  expect total(kitchen, host_amount)
    == total(Kitchen { ..kitchen, tools: kitchen.tools.reversed() }, host_amount)
}

test "a preferred tool gives way if it's coarse or tedious" {
  expect total(kitchen_of(4, :metric, cups_and_spoons, "5g"), "3g 1tsp=6g") == "1 x 1/2tsp"
  expect total(kitchen_of(4, :us, "1tsp", "1g"), flour) == "250g on the scale"
  expect total(kitchen_of(2, :us, "1cup", "1g"), flour) == "125g on the scale"
}

test "preferred scoops give way if a third of the total would take over 12" {
  // The whole is one scoop, but a third of it is 16 teaspoons.
  expect play("1cup 1cup=25g", ["1/5 of"], "4 us 1cup 1tsp scale=5g")
    == ["25g on the scale", "5g on the scale"]
  expect play("1cup 1cup=25g", ["1/5 of"], "4 us 1cup 1tsp") == ["1 x 1cup", "10 x 1tsp"]
}

test "scoops that can't halve a total give way to tools that can" {
  expect half_of(kitchen_of(4, :metric, "250ml 1tbsp", "1g"), "250ml 1ml=1g") == "125g on the scale"
  expect half_of(kitchen_of(4, :us, "1/3cup 1tbsp", "1g"), "1/3cup 1ml=1g") == "40g on the scale"
  expect half_of(kitchen_of(4, :us, "1cup 5ml"), "1cup") == "1/2 x 1cup"
  expect half_of(kitchen_of(4, :us, "1cup 15ml"), "1cup") == "8 x 15ml"
  expect half_of(kitchen_of(4, :us, "1cup 120ml"), "1cup") == "1 x 120ml"
}

test "other scoops are brought in to save counting out a cue in teaspoons" {
  var tally = tally_of(kitchen_of(4, :metric, "250ml 1/4cup 1tsp"), "500ml")
  expect measure.portion_text(tally.listed) == "2 x 250ml"
  expect measure.portion_text(tally.catch_up(Fraction(1, 4))) == "2 x 1/4cup + 1 x 1tsp"
}

type Grams = Int where 1 <= it <= 120

// How far a list is from the recipe, in whole percent from 5 up. A guess counts as the worst.
fn shortcoming(kitchen: Kitchen, host_amount: Str) -> Int {
  tally = tally_of(kitchen, host_amount)
  if tally.measures[0].kind is :eye { return 100 }
  max((100 * (measure.ticks_in(tally.listed) - tally.wanted).abs()).ceil_div(tally.wanted), 5)
}

test "a list is never worse for a tool that the cook names" (
  system: System,
  scales: [Scale; 3],
  scoops: [Scoop?; 2],
  grams: Grams,
) {
  tools = shelf(scales) + drawer(scoops.filter_map(scoop => scoop))
  kitchen = Kitchen { servings: 4, system, tools }
  for density in ["", "1cup=150g"] {
    yeast = "{grams}g {density}"
    for tool in tools {
      without = Kitchen { ..kitchen, tools: tools.filter(other => other != tool) }
      expect shortcoming(kitchen, yeast) <= shortcoming(without, yeast)
    }
  }
}

// **Handy scoops.**

test "handy scoops take up to 12 for each teaspoon of the cook's own total" {
  kitchen = kitchen_of(4, :us, "1tbsp 1tsp", "1g")
  expect total(kitchen, "34tsp 1ml=1g") == "11 x 1tbsp + 1 x 1tsp"

  // 35 teaspoons would take 13.
  expect total(kitchen, "36tsp 1ml=1g") == "180g on the scale"

  // Under a teaspoon, there's nothing that they have to make.
  expect total(kitchen_of(4, :metric, "1.2ml", "0.1g"), "5ml 1ml=1g") == "4 x 1.2ml"
}

test "scoops stay if they're handy, or the scale is too coarse for the ingredient" {
  expect play("375g 1cup=125g", ["1/4 of"], "4 us 1cup 1/4cup 1tbsp 1tsp scale=1g")[1]
    == "3 x 1/4cup"
  expect play("1cup 1cup=25g", ["1tbsp"], "4 us 1cup 1tbsp 1tsp scale=5g")[1] == "1 x 1tbsp"
}

test "a scale replaces awkward scoops if it passes the tests, in steps of at most two teaspoons" {
  expect total(kitchen_of(4, :us, "1cup", "5g"), "4cup 1cup=120g") == "480g on the scale"
  expect total(kitchen_of(4, :us, "1cup", "5g"), "4cup 1cup=119g") == "4 x 1cup"
  expect total(kitchen_of(4, :us, "1cup", "5g"), "4cup") == "4 x 1cup"
  expect total(kitchen_of(4, :metric, "4ml", "5g"), "16ml 1ml=1g") == "4 x 4ml"
  expect total(kitchen_of(4, :us, "1cup", "1000kg"), "4cup 1000l=1000kg") == "4 x 1cup"
}

test "each scale is tried in place of awkward scoops, the cook's own units first" {
  expect total(kitchen_of(4, :us, "1cup", "1g 1/8oz"), "4cup 1cup=125g") == "17-5/8oz on the scale"
  expect total(kitchen_of(4, :us, "1cup", "1g 1/4oz"), "4cup 1cup=125g") == "500g on the scale"
}

test "a cook with one cup and a scale weighs all of an ingredient" {
  lines: List<Text> = ["ADD 450g food", "ADD rest of food", "MORE 60g food"]
  expect play_cues("500g 1cup=125g", lines, "4 us 1cup scale=1/8oz") == [
    "17-5/8oz on the scale",
    "15-7/8oz on the scale",
    "1-3/4oz on the scale",
    "2-1/8oz on the scale, total 19-3/4oz on the scale",
  ]
  expect play("1l 1l=1kg", ["100ml"], "4 metric 250ml scale=1g")
    == ["1000g on the scale", "100g on the scale"]
}

test "a quarter isn't counted out in teaspoons by a cook with cups or a scale" {
  expect play("3l 1l=1kg", ["1/4 of"], "4 metric 1l 1cup 1/4cup 1tsp")
    == ["3 x 1l", "3 x 1cup + 6 x 1tsp"]
  expect play("3l 1l=1kg", ["1/4 of"], "4 metric 1l 1tsp scale=1g")[1] == "750g on the scale"
  expect play("375g 1cup=125g", ["1/4 of"], "4 us 1cup 1tsp scale=1g")[1] == "94g on the scale"
}

test "spoons in other units measure the milk for the yeast" {
  expect play("4cup", ["6tbsp", "rest of"], "4 us 1cup 15ml 5ml")
    == ["4 x 1cup", "6 x 15ml", "3 x 1cup + 10 x 15ml"]
  expect play("1cup", ["1tbsp"], "4 us 1cup 1/2cup 1/3cup 1/4cup 15ml 5ml")[1] == "1 x 15ml"
}

test "other scoops are brought in even if they divide the total worse" {
  expect play("78ml", ["1/2 of", "rest of"], "4 metric 15ml 1/3cup")
    == ["1 x 1/3cup", "1 x 1/3cup", "nothing"]
}

// The scoops in use, and what they'd list if none could be partly filled.
fn level_scoops(tally: Tally) -> (List<Measure>, Int)? {
  scoops = tally.measures.filter(tool => tool.kind is :scoop)
  if scoops.is_empty() { return none }
  (scoops, measure.ticks_in(portions.near(scoops, Positive(tally.wanted))))
}

test "a cook is only left with awkward scoops if they have no others, and no scale would do" (
  cupboard: Cupboard,
) {
  kitchen = cupboard.kitchen()
  for ml in sample_ml {
    for grams_in_10ml in [1, 5, 10] {
      tally = tally_of(kitchen, "{ml}ml 10ml={grams_in_10ml}g")
      (scoops, whole) = level_scoops(tally) else continue
      easy = reachable(scoops, whole)
        .count((ticks, count) => ticks % (5 * tick_rate) == 0 and count <= 12)
      if easy == whole / (5 * tick_rate) { continue }

      for tool in kitchen.tools {
        if tool.kind is :scoop {
          expect scoops.has(tool)
        } else if tool.size.ticks <= grams_in_10ml * tick_rate {
          expect not weighs_well(tool.size.ticks, ml * grams_in_10ml * tick_rate / 10)
        }
      }
    }
  }
}

// Whether a scale comes within 5%, in steps of at most a quarter of the total or of 5 g.
fn weighs_well(step: Int, wanted: Int) -> Bool {
  shown = max((2 * wanted + step) / (2 * step), 1) * step
  20 * (shown - wanted).abs() <= wanted and 4 * step <= max(shown, 5 * tick_rate)
}

test "a cook with a gram scale gets any share to within 5% or half a teaspoon, whatever their scoops" (
  system: System,
  scoops: List<Scoop>,
  percent: Percent,
) {
  kitchen = Kitchen { servings: 4, system, tools: drawer(scoops) + shelf([:grams]) }
  for ml in sample_ml {
    var tally = tally_of(kitchen, "{ml}ml 1ml=1g")
    share = measure.ticks_in(tally.listed) * percent / 100
    added = measure.ticks_in(tally.catch_up(Fraction(percent, 100)))
    expect (added - share).abs() <= max(share / 20, 5 * tick_rate / 2)
  }
}

// **Fills.**

test "scoops are only partly filled if that ranks better, and no full tool is accurate" {
  expect total(kitchen_of(4, :us, "1cup", "1g"), "1/2cup 1ml=1g") == "120g on the scale"
  expect total(kitchen_of(4, :us, "1cup 1tsp"), "1/2cup") == "24 x 1tsp"
  expect total(kitchen_of(4, :us, "1cup", "100g"), "1/2cup 1ml=1g") == "1/2 x 1cup"

  // A quarter of the cup is as near as the scale, and as coarse, but counts as a scoop.
  expect total(kitchen_of(4, :us, "1cup", "60g"), "1/4cup 1ml=1g") == "60g on the scale"
}

test "partly filled scoops lose a tie" {
  // Either way the total is one spoon, which misses by 8%.
  expect half_of(kitchen_of(4, :us, "1/4tsp"), "1.35ml") == "1 x 1/4tsp"
}

test "half the milk is half a cup, unless full spoons can divide it" {
  doses = ["1/2 of", "rest of"]
  expect play("250ml", doses, "4 metric 250ml 1tbsp") == ["1 x 250ml", "1/2 x 250ml", "1/2 x 250ml"]
  expect play("250ml", doses, "4 metric 250ml 15ml 5ml")
    == ["1 x 250ml", "8 x 15ml + 1 x 5ml", "8 x 15ml + 1 x 5ml"]
}

test "a teaspoon can be half filled, but a cup is still too big for the salt" {
  vanilla = "1 x 1tsp + 1/2 x 1tsp"
  expect play("1-1/2tsp", ["all of"], "4 us 1tsp") == [vanilla, vanilla]
  expect play("1tsp", ["1/2 of", "rest of"], "4 us 1tsp")
    == ["1 x 1tsp", "1/2 x 1tsp", "1/2 x 1tsp"]
  expect play("1tsp", [], "4 us 1cup") == ["16pinch by eye"]
}

test "a fill may miss by 20%, and no more" {
  expect total(kitchen_of(4, :metric, "1cup"), each("50ml", "75ml")) == "1/4 x 1cup"
  expect total(kitchen_of(4, :metric, "1cup"), each("49ml", "76ml")).ends_with("by eye")
}

test "a spoon that's too small to quarter exactly keeps the fills that it has" {
  expect total(kitchen_of(4, :us, "1/32tsp"), "3/64tsp") == "1 x 1/32tsp + 1/2 x 1/32tsp"
  expect total(kitchen_of(4, :us, "1/64tsp"), "0.09ml") == "1 x 1/64tsp"
}

test "a fill is written straight after the full scoops of its size" {
  expect total(kitchen_of(4, :us, "1cup 1/3cup"), "440ml") == "1 x 1cup + 1/2 x 1cup + 1 x 1/3cup"
}

fn has_fills(scoops: Str, host_amount: Str) -> Bool {
  tally = tally_of(kitchen_of(4, :metric, scoops), host_amount)
  tally.measures.any(tool => tool.kind is :fill(_))
}

test has_fills {
  "80ml", "960ml"           => false
  "81ml", "972ml"           => true
  "100ml 5ml", "500ml"      => false
  "105ml 5ml", "525ml"      => true
  "240ml 1cup", "960ml"     => true   // One of the same size isn't smaller.
  "250ml 1/4cup 1tsp", "1l" => false  // Those that were brought in count.
  "250ml 5ml", "245ml"      => false
  "250ml 5ml", "246ml"      => true  // The cook's own total is a full cup.
  "1l 250ml 15ml", "2l"     => true
}

test "a list may have a partly filled scoop, though level ones would come within 5%" {
  expect total(kitchen_of(4, :metric, "250ml"), "3125ml") == "12 x 250ml + 1/2 x 250ml"
}

test "a cup that the spoons can't make doesn't lose or double a quarter" {
  sizes = play("450ml", ["1/4 of"; 4], "4 metric 250ml 1tbsp")
    .map(portion => read_portion(portion, ["250ml", "1tbsp"]))
  expect size_of("441ml") <= sizes[0] <= size_of("459ml") and sizes[1..].sum() == sizes[0]
  for size in sizes[1..] { expect size_of("100ml") <= size <= size_of("125ml") }
}

test "a cup that the spoons can't make doesn't lose a step of less than half of it" {
  portions = play("4cup", ["100ml", "rest of"], "4 metric 237ml 15ml 5ml")
  sizes = portions.map(portion => read_portion(portion, ["237ml", "15ml", "5ml"]))
  expect portions[0] == "4 x 237ml" and sizes[1] + sizes[2] == size_of("948ml")
  expect size_of("95ml") <= sizes[1] <= size_of("105ml")
}

test "a jug is partly filled to save 150 teaspoons" {
  expect play("3l 1l=1kg", ["1/4 of"], "4 metric 1l 1tsp") == ["3 x 1l", "3/4 x 1l"]
}

test "a lone cup is partly filled, but not one that the smaller scoops make" {
  lines: List<Text> = ["ADD 100ml food", "LEAVE food"]
  expect play_cues("1l", lines, "4 metric 250ml 15ml 5ml")
    == ["4 x 250ml", "6 x 15ml + 2 x 5ml", "3 x 250ml + 10 x 15ml, total 6 x 15ml + 2 x 5ml"]
  expect play_cues("1l", lines, "4 us 1cup 1/2cup 1/3cup 1/4cup") == [
    "4 x 1cup + 1 x 1/4cup",
    "1 x 1/2cup",
    "3 x 1cup + 1 x 1/2cup + 1 x 1/4cup, total 1 x 1/2cup",
  ]
  expect play_cues("1l", lines, "4 metric 250ml")
    == ["4 x 250ml", "1/2 x 250ml", "3 x 250ml + 1/2 x 250ml, total 1/2 x 250ml"]
}

test "a cue of far less than a quarter of the only jug is lost" {
  expect play("4l", ["100ml", "rest of"], "4 metric 1l") == ["4 x 1l", "nothing", "4 x 1l"]
}

type Quarters = Int where 4 <= it <= 20

fn quarters_of(scoop: Scoop, quarters: Quarters) -> Text {
  "{Fraction(quantity_of(scoop.size).ticks * quarters, 4 * tick_rate).mixed_text()}ml"
}

test "a cook with one scoop can follow any share of a scoopful or more" (
  system: System,
  scoop: Scoop,
  quarters: Quarters,
  percent: Percent,
) {
  kitchen = Kitchen { servings: 4, system, tools: drawer([scoop]) }
  var tally = tally_of(kitchen, quarters_of(scoop, quarters))
  whole = measure.ticks_in(tally.listed)
  added = measure.ticks_in(tally.catch_up(Fraction(percent, 100)))
  expect 8 * (100 * added - percent * whole).abs() <= 100 * max(whole, quantity.Unit.tsp.ticks)
}

test "some quarters of a scoop are scooped to within 5%, whatever else the cook owns" (
  system: System,
  scoop: Scoop,
  others: List<Scoop>,
  quarters: Quarters,
) {
  host_amount = quarters_of(scoop, quarters)
  wanted = quantity_of(host_amount).ticks
  portion =
    tally_of(Kitchen { servings: 4, system, tools: drawer(others + [scoop]) }, host_amount).listed
  expect measure.portion_text(portion).contains(" x ")
  expect 20 * (measure.ticks_in(portion) - wanted).abs() <= wanted
}

test "a scooped step is off by at most 10%, plus 80 ml or a quarter of the largest scoop" (
  cupboard: Cupboard,
  shares: [Percent; 4],
) {
  for ml in sample_ml {
    var tally = tally_of(cupboard.kitchen(), "{ml}ml"), before = 0
    (whole, largest) = (measure.ticks_in(tally.listed), tally.measures[0].size.ticks)
    for used in shares.sorted().map(percent => Int(percent)) + [100] {
      own = whole * (used - before) / 100
      added = measure.ticks_in(tally.catch_up(Fraction(used, 100)))
      expect (added - own).abs() <= own / 10 + max(80 * tick_rate, largest / 4)
      before = used
    }
  }
}

// **No tools.**

test "what no tool can measure is judged by eye" {
  expect total(kitchen_of(2, :us, "1cup"), "1/2tsp") == "4pinch by eye"
  expect total(kitchen_of(4, :us, cups_and_spoons), "1lb") == "16oz by eye"
  expect total(kitchen_of(4, :metric, ""), flour) == "480ml by eye"
}

test "a guess at a small amount goes down to a small step" {
  expect total(kitchen_of(4, :us, cups_and_spoons), "2g") == "0.07oz by eye"
  expect total(kitchen_of(4, :us, ""), "20g") == "0.7oz by eye"
  expect total(kitchen_of(4, :metric, cups_and_spoons), "2g") == "2g by eye"
  expect total(kitchen_of(1, :metric, ""), "0.2g") == "0.05g by eye"
  expect total(kitchen_of(1, :us, ""), "0.01g") == "0.01oz by eye"
}

test "pieces are rounded to what the host says they can be cut into, and never to none" {
  expect total(kitchen_of(1, :us, ""), "1") == "1"
  expect total(kitchen_of(5, :us, ""), "3") == "4"
  expect total(kitchen_of(5, :us, ""), "1 cut=1/4") == "1-1/4"
}

test "a recipe's half an onion isn't rounded up to a whole one" {
  expect total(kitchen_of(4, :us, ""), "1/2") == "1/2"
  expect total(kitchen_of(4, :us, ""), "1-1/2") == "1-1/2"
  expect total(kitchen_of(8, :us, ""), "1/4") == "1/2"
  expect total(kitchen_of(4, :us, ""), "1/4 cut=1/2") == "1/4"
}

// A broker that left everything to the eye would meet the claims.
test "a cook whose tools can measure an amount isn't left to guess it" (
  decigrams: Decigrams,
  system: System,
) {
  (weight, volume) = ("{decigrams + 50}/10g", "{decigrams + 50}/10ml")
  for host_amount in [weight, "{volume} 1ml=1g"] {
    expect total(kitchen_of(4, system, "", "1g"), host_amount).ends_with("g on the scale")
  }

  for host_amount in [volume, "{weight} 1ml=1g"] {
    expect total(kitchen_of(4, system, cups_and_spoons), host_amount).contains(" x ")
  }
}

type Drops = Int where 1 <= it <= 8_000  // of 0.05 ml

test "a cook isn't left to guess what some quarters of a scoop come within 20% of" (
  system: System,
  scoops: [Scoop; 2],
  drops: Drops,
) {
  (tools, wanted) = (drawer(scoops), drops * tick_rate / 20)
  is_a_guess = total(Kitchen { servings: 4, system, tools }, "{drops}/20ml").ends_with("by eye")
  for tool in tools {
    quarter = tool.size.ticks / 4
    miss = min(wanted % quarter, quarter - wanted % quarter)
    expect not is_a_guess or 5 * miss > wanted
  }
}

// **All the rules together.**

test "the largest amount, at the lowest density, for the most servings" {
  tally = tally_of(kitchen_of(1_000, :metric, "1l 1pinch"), "1000kg 1l=10g", 1)
  expect measure.portion_text(tally.listed) == "100000000 x 1l"
}

test "a total is within 20% of the scaled recipe, or else within a pinch" (
  decigrams: Decigrams,
  host_servings: Servings,
  servings: Servings,
  system: System,
  scoops: List<Scoop>,
  has_scale: Bool,
) {
  tools = drawer(scoops) + measures_of(:scale, if has_scale { "5g" } else { "" })
  kitchen = Kitchen { servings, system, tools }
  portion = tally_of(kitchen, "{decigrams}/10g 1cup=80g", host_servings).listed

  ml_per_unit = if portion[0].measure.size.unit.dimension is :weight { 3.0 } else { 1.0 }
  listed_ml = F64(measure.ticks_in(portion)) / F64(quantity.tick_rate) * ml_per_unit
  ideal_ml = 0.3 * F64(decigrams) * F64(servings) / F64(host_servings)
  expect (listed_ml - ideal_ml).abs() <= max(0.2001 * ideal_ml, 5.0 / 16.0)
}

type Cupfuls = Int where 1 <= it <= 3

// The claims on pace only speak of the tools that were chosen, so a poor choice would meet them.
test "a cook who owns a fine tool is never an eighth of the total away from the host's share" (
  system: System,
  scoops: [Scoop; 2],
  cupfuls: Cupfuls,
  percent: Percent,
) {
  owned = scoops.map(scoop => scoop.size).join(" ")
  for kitchen in [kitchen_of(4, system, owned, "1g"), kitchen_of(4, system, "{owned} 5ml")] {
    for ml in [60, 80, 100, 120, 240, 250] {
      var tally = tally_of(kitchen, "{cupfuls * ml}ml 1ml=1g")
      whole = measure.ticks_in(tally.listed)
      added = measure.ticks_in(tally.catch_up(Fraction(percent, 100)))
      expect 8 * (100 * added - percent * whole).abs() <= 100 * whole
    }
  }
}
