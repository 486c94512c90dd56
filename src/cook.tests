// The claims stop short of the whole lines that are sent. These tests play shows, and read those
// lines back as a cook would.
import ./quantity { System }
import ./reading { read_line }
import ./recipe { Servings }
import ./requests
import ./samples { Scoop, ingredient_of }
import ./show { Show }

table Food | amount: Str {
  flour    | "500g 1cup=125g"
  milk     | "1-1/3cup 1cup=245g"
  butter   | "3oz"
  salt     | "3/4tsp"
  onion    | "2 cut=1/4"
}

table Scale  | word: Str {
  grams      | "scale=1g"
  fine       | "scale=0.1g"
  eighths    | "scale=1/8oz"
  twentieths | "scale=0.05oz"
  kilograms  | "scale=0.001kg"
  pounds     | "scale=0.01lb"
}

type Denominator = Int where 2 <= it <= 12

test "the cues that a cook reads add up to their list, and name only their tools" (
  host_servings: Servings,
  servings: Servings,
  system: System,
  scoops: List<Scoop>,
  scales: List<Scale>,
  shares: List<(Food, Denominator)>,
) {
  var show = Show("dinner", "ann", host_servings)
  for food in Food.all {
    show.add_ingredient(ingredient_of("{food.name} {food.amount}"))
  }

  show.open()
  tools = Set.of(scoops.map(scoop => "{scoop.size}") + scales.map(scale => "{scale.word}")).keys()
  greeting = "JOIN dinner {servings} {system.name} {tools.join(" ")}"
  :join(_, kitchen) = requests.parse_greeting(greeting) else panic("not a cook")
  var cook = Cook(kitchen, show.recipe), sums = Map<Text, Int>()
  list = Map.of(cook.list_lines().lines(), line => read_line(line, tools))

  lines = shares.map(((food, bottom)) => "ADD 1/{bottom} of {food.name}")
    + Food.all.map(food => "ADD rest of {food.name}")
  for line in lines {
    :change(:publish(call, _)) = requests.parse_host_command(line) else panic("not a cue")
    published = show.publish(call) catch refused {
      expect refused.code is :over
      continue
    }

    instruction = cook.follow(published.action)
    (name, size) = read_line(cook.cue_line(show.cue_count, instruction, ""), tools)
    expect line.ends_with(name)
    sums.get_or_insert(name, 0) += size
  }

  show.end()
  expect list.size == Food.all.size and sums == list and cook.has_used_everything()
}
