// The claims stop short of the whole lines that are sent. These tests play shows, and read those
// lines back as a cook would.
import ./playing { join, open_show, play, play_cues, relay }
import ./quantity { System }
import ./reading { read_change, read_line, read_portion, seconds_in, size_of }
import ./recipe { Servings }
import ./samples { Scale, Scoop, cups_and_spoons }
import ./show { Show }

table Food | amount: Str {
  flour    | "500g 1cup=125g"
  milk     | "1-1/3cup 1cup=245g"
  butter   | "3oz"
  salt     | "3/4tsp"
  onion    | "2 cut=1/4"
}

type Denominator = Int where 2 <= it <= 12
type Handful = Int where 1 <= it <= 12

// **Whole shows.**

test "the cues that a cook reads add up to their list, and name only their tools" (
  host_servings: Servings,
  servings: Servings,
  system: System,
  scoops: List<Scoop>,
  scales: List<Scale>,
  shares: List<(Food, Denominator)>,
) {
  var show = open_show(Food.all.map(food => "{food.name} {food.amount}"), host_servings)
  tools = Set.of(scoops.map(scoop => "{scoop.size}") + scales.map(scale => scale.word())).keys()
  var cook = join(show, "{servings} {system.name} {tools.join(" ")}"), sums = Map<Text, Int>()
  list = Map.of(cook.list_lines().lines(), line => read_line(line, tools))

  lines = shares.map(((food, bottom)) => "ADD 1/{bottom} of {food.name}")
    + Food.all.map(food => "ADD rest of {food.name}")
  for line in lines {
    sent = relay(edit show, edit cook, line) catch refused {
      expect refused.code is :over
      continue
    }

    (name, size) = read_line(sent, tools)
    expect line.ends_with(name)
    sums.get_or_insert(name, 0) += size
  }

  show.end()
  expect list.size == Food.all.size and sums == list and cook.has_used_everything()
}

// **Times and temperatures.**

type Count = Int where 1 <= it <= 8_760
type Celsius = Int where -273 <= it <= 1_000

test "the time and the temperature that a cook reads are the ones that the host wrote" (
  servings: Servings,
  system: System,
  count: Count,
  celsius: Celsius,
) {
  var show = open_show(["eggs 2"]), cook = join(show, "{servings} {system.name}")
  for time in ["{count}s", "{count}min", "{count}h", "{count}.5min", "{count}/4h"] {
    expect seconds_in(relay_word(edit show, edit cook, "TIME", time)) == seconds_in(time)
  }

  fahrenheit = (F64(celsius) * 1.8 + 32.0).round().to_int() else panic("too hot")
  expect relay_word(edit show, edit cook, "HEAT", "{celsius}C")
    == if system is :metric { "{celsius}C" } else { "{fahrenheit}F" }
}

// Publishes a cue of one word, and returns that word as the cook gets it.
fn relay_word(edit show: Show, edit cook: Cook, command: Str, word: Str) -> Text {
  line = relay(edit show, edit cook, "{command} {word}")
  line.strip_prefix("CUE {show.cue_count} {command} ")?.trim_end() else panic("not the same cue")
}

// **A cue's own share.**

// The amount in a portion, which has to be made of full scoops from the full set.
fn in_full_scoops(portion: Str) -> Int {
  expect portion.split_text(" + ").all(part => not part.cut(' ').0.has('/'))
  read_portion(portion, cups_and_spoons.words().map(word => "{word}"))
}

test "the flour for a sauce doesn't pay for the rounding of the dough's" {
  portions =
    play("1kg 1cup=125g", [each("480g", "520g"), "20g", "rest of"], "4 us {cups_and_spoons}")
  expect portions[0] == "8 x 1cup"
  expect size_of("33.75ml") <= in_full_scoops(portions[2]) <= size_of("42.5ml")
  expect portions[1..].map(portion => in_full_scoops(portion)).sum() == size_of("8cup")
}

test "a spoonful of sugar between two large cues isn't lost" {
  portions = play("4cup", ["31tbsp", "1tbsp", "rest of"], "4 us {cups_and_spoons}")
  expect size_of("12.5ml") <= in_full_scoops(portions[2]) <= size_of("17.5ml")
  expect portions[1..].map(portion => in_full_scoops(portion)).sum() == size_of("4cup")
}

test "a cue of about one of the smallest scoop is neither lost nor doubled" {
  doses = [each("31tbsp", "33tbsp"), each("13ml", "15ml", "17ml")]
  expect play("4cup", doses, "4 us 1cup 1tbsp") == ["4 x 1cup", "2 x 1cup", "1 x 1tbsp"]
}

// **Cuts.**

test "half an onion is half an onion, as a count or as a share" {
  doses = [each("1/2", "1/2 of"), "rest of"]
  expect play("1", doses, "4 us") == ["1", "1/2", "1/2"]
  expect play("1", doses, "12 us") == ["3", "1-1/2", "1-1/2"]
}

test "a cue's cut combines with the recipe's, and with an earlier cue's" {
  expect play("1 cut=1/2", ["1/4", "rest of"], "4 us") == ["1", "1/4", "3/4"]
  expect play("1", ["1/2", "1/3", "rest of"], "4 us") == ["1", "1/2", "1/3", "1/6"]
}

test "eggs stay whole until the host cuts one" {
  doses = ["1/2 of", "1/2", "rest of"]
  expect play("4", doses, "5 us") == ["5", "3", "nothing", "2"]
  expect play("4", doses, "4 us") == ["4", "2", "1/2", "1-1/2"]
}

test "other fractions make no cut, even if they add up to one that would" {
  expect play("1", ["1/8", "1/8", "2/5", "rest of"], "4 us")
    == ["1", "nothing", "nothing", "1", "nothing"]
}

test "a cut is seen after shares that are finer than any amount" {
  doses = ["1/9999991 of", "1/20011 of", "1/2"]
  expect play("1000000", doses, "4 us") == ["1000000", "nothing", "50", "1/2"]
}

test "half a gram doesn't cut a scale's step" {
  expect play("10g", ["2.5g"], "4 metric scale=1g") == ["10g on the scale", "3g on the scale"]
}

table Slicing | parts: Int {
  wholes      | 1
  halves      | 2
  thirds      | 3
  quarters    | 4
  fifths      | 5
  sixths      | 6
  eighths     | 8
}

// The model counts in 120ths of a piece, which every slicing divides.
test "a cook's pieces go to the nearest that the host's cuts so far allow" (
  pieces: Handful,
  recipe_cut: Slicing,
  servings: Handful,
  cues: List<(Handful, Slicing, Bool)>,
) {
  whole = 120 * pieces
  var cut = 120 / recipe_cut.parts, used = 0, added = 0, doses = List<Text>()
  total = max(to_nearest(whole * servings, 4, cut), cut)
  var expected: List<Int> = [total]
  for (count, slicing, is_share) in cues {
    dose = 120 * count / slicing.parts
    if used + dose >= whole { continue }
    doses.push(if is_share { "{dose}/{whole} of" } else { "{count}/{slicing.parts}" })
    used += dose
    match dose % 120 {
      60 => cut = cut.gcd(60)
      40 | 80 => cut = cut.gcd(40)
      30 | 90 => cut = cut.gcd(30)
      else => {}
    }

    now = max(to_nearest(total * used, whole, cut) - added, 0)
    expected.push(now)
    added += now
  }

  doses.push("rest of")
  expected.push(total - added)
  portions = play("{pieces} cut=1/{recipe_cut.parts}", doses.map(dose => dose[..]), "{servings} us")
  expect portions.map(portion => read_portion(portion, []))
    == expected.map(size => size * reading.one / 120)
}

// The multiple of `step` that's nearest to top / bottom. A tie goes up.
fn to_nearest(top: Int, bottom: Int, step: Int) -> Int {
  (2 * top + bottom * step) / (2 * bottom * step) * step
}

// **Changing the recipe.**

test "leaving out makes up for no rounding, and writes the total afresh" {
  expect play_cues("1kg 1cup=125g", ["ADD 480g food", "LEAVE food"], "4 us {cups_and_spoons}")
    == ["8 x 1cup", "4 x 1cup", "4 x 1cup, total 4 x 1cup"]
  expect play_cues("2", ["ADD 1 food", "LEAVE food"], "1 us") == ["1", "1", "nothing, total 1"]

  quarters: List<Text> = List.filled(3, "ADD 1/4 of food")
  expect play_cues("1tsp", quarters + ["LEAVE food"], "4 us 1tsp")[4]
    == "1/4 x 1tsp, total 3/4 x 1tsp"
}

test "a fetched ingredient gives what it would have if it had been listed" (
  food: Food,
  servings: Servings,
  system: System,
  scoops: [Scoop?; 4],
  scale: Scale?,
) {
  tools = scoops.filter_map(scoop => scoop?.size).join(" ")
  joining = "{servings} {system.name} {tools} {scale?.word() else ""}"
  lines: List<Text> = ["ADD 1/3 of food", "ADD 1/4 of food", "LEAVE food"]
  fetching = ["FETCH late {food.amount}"] + lines.map(line => line.replace("food", "late"))
  expect play_cues("1cup", fetching, joining)[1..] == play_cues(food.amount, lines, joining)
}

test "more flour raises the total, and the rest is what it was" {
  lines: List<Text> = [
    "ADD 450g food",
    each("MORE 30g food | it's sticky", "MORE 0.03kg of food | it's sticky"),
    "ADD rest of food",
  ]
  expect play_cues("500g 1cup=125g", lines, "2 metric scale=1g") == [
    "250g on the scale",
    "225g on the scale",
    "15g on the scale, total 265g on the scale | it's sticky",
    "25g on the scale",
  ]
  expect play_cues("500g 1cup=125g", lines, "4 us 1cup 1/4cup") == [
    "4 x 1cup",
    "3 x 1cup + 2 x 1/4cup",
    "1 x 1/4cup, total 4 x 1cup + 1 x 1/4cup | it's sticky",
    "2 x 1/4cup",
  ]
}

test "extra eggs keep the total nearest to the host's" {
  egg: Text = each("MORE 1 food", "MORE 1 of food")
  lines: List<Text> = ["ADD all of food", egg, egg, egg, egg]
  expect play_cues("2", lines, "1 us")
    == ["1", "1", "nothing, total 1", "nothing, total 1", "nothing, total 1", "1, total 2"]
  expect play_cues("2", lines, "6 us")
    == ["3", "3", "2, total 5", "1, total 6", "2, total 8", "1, total 9"]
}

test "a scooped extra isn't lost in the list's rounding" {
  expect play_cues("990g 1cup=125g", ["ADD all of food", "MORE 10g food"], "4 us {cups_and_spoons}")
    == ["8 x 1cup", "8 x 1cup", "1 x 1tbsp + 1 x 1tsp, total 8 x 1cup + 1 x 1tbsp + 1 x 1tsp"]
}

test "an extra half lemon makes a cut" {
  lines: List<Text> = ["MORE 1/2 food", "ADD 1 food", "ADD rest of food"]
  expect play_cues("2", lines, "4 us") == ["2", "1/2, total 2-1/2", "1", "1"]
  expect play_cues("2", lines, "6 us") == ["3", "1, total 4", "1-1/2", "1-1/2"]
}

test "a total names each tool once, however many extras used it" {
  halves: List<Text> = List.filled(3, "MORE 1/2tsp food")
  expect play_cues("1tsp", halves, "4 us 1tsp")[3] == "1/2 x 1tsp, total 2 x 1tsp + 1/2 x 1tsp"

  cups: List<Text> = List.filled(30, "MORE 237ml food")
  expect play_cues("2l", cups, "4 metric 250ml 237ml")[30]
    == "1 x 237ml, total 8 x 250ml + 30 x 237ml"
}

test "a cup that's no whole number of spoons doesn't let extra spoonfuls go missing" {
  spoonfuls: List<Text> = List.filled(24, "MORE 1tsp food")
  portions = play_cues("4tbsp", spoonfuls, "4 us 1cup 1/3cup 1tbsp")
  expect portions[1..3] == ["nothing, total 4 x 1tbsp", "1 x 1tbsp, total 5 x 1tbsp"]
  expect portions[24] == "nothing, total 12 x 1tbsp"
}

type Grams = Int where 1 <= it <= 400
type Move = add(Denominator) | more(Grams) | leave

// The model counts shares in these parts, which every denominator divides.
const all_parts = 27_720

// Returns the cues that a host could send for these moves, ending with none left. Each comes with
// the host's total after it, in parts of a gram or whatever else `unit` is.
fn host_cues(listed: Int, unit: Str, moves: [Move]) -> List<(Text, Int)> {
  var cues = List<(Text, Int)>(), left = all_parts, total = listed * all_parts
  for move in moves {
    match move {
      :add(bottom) if all_parts / bottom <= left => {
        left -= all_parts / bottom
        cues.push(("ADD 1/{bottom} of food", total))
      }
      :more(extra) => {
        total += extra * all_parts
        cues.push(("MORE {extra}{unit} food", total))
      }
      :leave if left > 0 => {
        (total, left) = (total - listed * left, 0)
        cues.push(("LEAVE food", total))
      }
      :add(_) | :leave => {}
    }
  }

  if left > 0 { cues.push(("ADD rest of food", total)) }
  cues
}

test "whatever the host changes, a cook ends at their latest total, and no extra changes an ADD" (
  listed: Grams,
  servings: Handful,
  system: System,
  scoops: List<Scoop>,
  has_odd_cup: Bool,
  scale: Scale?,
  moves: List<Move>,
) {
  tools = Set.of(scoops.map(scoop => "{scoop.size}")).keys()
    + [if has_odd_cup { "237ml" } else { "" }, "{scale?.word() else ""}"]
  (host_amount, joining) = ("{listed}g 1cup=125g", "{servings} {system.name} {tools.join(" ")}")
  lines = host_cues(listed, "g", moves).map(cue => cue.0)
  portions = play_cues(host_amount, lines, joining)
  var total = read_portion(portions[0], tools), added = 0, adds = List<Text>()
  for at, line in lines {
    portion = portions[at + 1]
    if line.starts_with("ADD") {
      added += read_portion(portion, tools)
      adds.push(portion)
    } else {
      (size, new_total) = read_change(portion, tools)
      if line.starts_with("MORE") {
        expect new_total == total + size
        added += size
      } else {
        expect new_total == total - size and new_total == added
      }

      total = new_total
    }

    expect added <= total
  }

  expect added == total
  expect play_cues(host_amount, lines.filter(line => line.starts_with("ADD")), joining)[1..] == adds
}

test "an extra that's weighed, counted or guessed raises the total to the nearest step" (
  listed: Handful,
  servings: Handful,
  moves: List<Move>,
) {
  // `converted` is one of the host's units, as the cook measures it.
  (unit, detail, tool, first_step, converted): (Str, Str, Text, Str, Str) = each(
    ("g", "", "scale=1g", "1g", "1g"),
    ("tsp", "1cup=120g", "scale=1/16oz", "1/16oz", "2.5g"),
    ("g", "", "", "5g", "1g"),
    ("", "", "", "1", "1"),
  )
  whole = 200 + listed  // so that a guess goes in its largest step
  cues = host_cues(whole, unit, moves)
  portions = play_cues("{whole}{unit} {detail}", cues.map(cue => cue.0), "{servings} metric {tool}")
  var total = read_portion(portions[0], [tool]), step = size_of(first_step)
  for at, (line, hosts) in cues {
    if line.words().list() is ["ADD", share, ..] {
      if not unit.is_empty() or share == "rest" { continue }
      bottom = share.trim_prefix("1/").to_int() else panic("not a share")
      parts = bottom / bottom.gcd(whole)
      if parts <= 4 { step = step.gcd(reading.one / parts) }
      continue
    }

    (_, new_total) = read_change(portions[at + 1], [tool])
    common = step.gcd(size_of(converted))  // Dividing by this keeps the product in an Int.
    scaled = hosts * servings * (size_of(converted) / common)
    nearest = common * to_nearest(scaled, 4 * all_parts, step / common)
    if line.starts_with("MORE") { expect new_total == max(total, nearest) }
    total = new_total
  }
}
