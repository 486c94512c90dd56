// The claims stop short of the text that's sent. These tests play whole shows, and read that text
// back as a cook would, with arithmetic of their own.
import ./quantity { System }
import ./recipe { Servings }
import ./requests
import ./samples { Scoop, ingredient_of }
import ./show { Show }

// Amounts are read as whole numbers of this many to a milliliter, a gram or a piece.
const one = 48_000_000

table size_of_unit(symbol: Str) -> Int {
  "" or "ml" or "g" => one
  "pinch"           => one * 5 / 16
  "tsp"             => one * 5
  "tbsp"            => one * 15
  "floz"            => one * 30
  "cup"             => one * 240
  "oz"              => one * 2_835 / 100
  else              => panic("an unknown unit")
}

fn number(digits: Str) -> Int { digits.parse_digits(10) else panic("not a number") }

fn size_of(word: Str) -> Int {
  end = word.bytes.find_where(byte => byte.is_letter()) else word.size
  times(word[..end], size_of_unit(word[end..]))
}

fn times(text: Str, unit: Int) -> Int {
  if text.cut('-') is (whole, some(part)) { return times(whole, unit) + times(part, unit) }
  if text.cut('/') is (top, some(bottom)) { return unit * number(top) / number(bottom) }
  if text.cut('.') is (whole, some(decimals)) {
    return times("{whole}-{decimals}/{10.pow(decimals.size)}", unit)
  }

  unit * number(text)
}

// Returns the ingredient and the amount in a line, and checks that it names only these tools.
fn read_line(line: Str, tools: [Text]) -> (Text, Int) {
  (head, some(portion)) = line.cut_text(": ") else panic("no amount")
  name = head.words().last() else panic("no ingredient")
  (name, portion.split_text(" + ").map(part => read_part(part, tools)).sum())
}

fn read_part(part: Str, tools: [Text]) -> Int {
  match part.words().list() {
    ["nothing"] => 0
    [pieces] => times(pieces, one)
    [count, "x", scoop] => {
      expect tools.any(tool => tool == scoop)
      number(count) * size_of(scoop)
    }
    [weight, "on", "the", "scale"] => {
      expect tools.any(
        tool => tool.strip_prefix("scale=") is some(step)
          and step.ends_with("oz") == weight.ends_with("oz")
          and size_of(weight) % size_of(step) == 0
      )
      size_of(weight)
    }
    [guess, "by", "eye"] => {
      expect not ["cup", "tbsp", "tsp"].any(tool => guess.ends_with(tool))
      size_of(guess)
    }
    else => panic("a cook couldn't follow that")
  }
}

table Food | amount: Str {
  flour    | "500g 1cup=125g"
  milk     | "1-1/3cup 1cup=245g"
  butter   | "3oz"
  salt     | "3/4tsp"
  onion    | "2 cut=1/4"
}

table Scale  | word: Str {
  grams      | "scale=1g"
  fine       | "scale=0.1g"
  eighths    | "scale=1/8oz"
  twentieths | "scale=0.05oz"
}

type Denominator = Int where 2 <= it <= 12

test "the cues that a cook reads add up to their list, and name only their tools" (
  host_servings: Servings,
  servings: Servings,
  system: System,
  scoops: List<Scoop>,
  scales: List<Scale>,
  shares: List<(Food, Denominator)>,
) {
  var show = Show("dinner", "ann", host_servings)
  for food in Food.all {
    show.add_ingredient(ingredient_of("{food.name} {food.amount}"))
  }

  show.open()
  tools = Set.of(scoops.map(scoop => "{scoop.size}") + scales.map(scale => "{scale.word}")).keys()
  greeting = "JOIN dinner {servings} {system.name} {tools.join(" ")}"
  :join(_, kitchen) = requests.parse_greeting(greeting) else panic("not a cook")
  var cook = Cook(kitchen, show.recipe), sums = Map<Text, Int>()
  list = Map.of(cook.list_lines().lines(), line => read_line(line, tools))

  lines = shares.map(((food, bottom)) => "ADD 1/{bottom} of {food.name}")
    + Food.all.map(food => "ADD rest of {food.name}")
  for line in lines {
    :change(:publish(call, _)) = requests.parse_host_command(line) else panic("not a cue")
    published = show.publish(call) catch refused {
      expect refused.code is :over
      continue
    }

    instruction = cook.follow(published.action)
    (name, size) = read_line(cook.cue_line(show.cue_count, instruction, ""), tools)
    expect line.ends_with(name)
    sums.get_or_insert(name, 0) += size
  }

  show.end()
  expect list.size == Food.all.size and sums == list and cook.has_used_everything()
}
