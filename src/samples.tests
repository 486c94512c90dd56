// Values that several modules' tests use.
import ./kitchen { Kitchen }
import ./measure { Kind, Measure }
import ./quantity { Quantity, System }
import ./recipe { Ingredient, Servings }
import ./requests

pub fn quantity_of(text: Str) -> Quantity { Quantity.parse(text) else panic("not a quantity") }

pub fn measures_of(kind: Kind, sizes: Str) -> List<Measure> {
  sizes.words().map(size => Measure { kind, size: quantity_of(size) })
}

pub fn ingredient_of(words: Str) -> Ingredient {
  :change(:add_ingredient(ingredient)) =
    requests.parse_host_command("INGREDIENT {words}") else panic("not an ingredient")
  ingredient
}

pub fn kitchen_of(servings: Servings, system: System, scoops: Str, scales: Str = "") -> Kitchen {
  Kitchen { servings, system, tools: measures_of(:scoop, scoops) + measures_of(:scale, scales) }
}

pub const cups_and_spoons = "1cup 1/2cup 1/3cup 1/4cup 1tbsp 1tsp 1/2tsp 1/4tsp"

// Scoops to generate kitchens from. Many of them aren't multiples of each other.
pub table Scoop    | size: Str {
  metric_cup       | "250ml"
  cup              | "1cup"
  half_cup         | "1/2cup"
  deciliter        | "100ml"
  third_cup        | "1/3cup"
  quarter_cup      | "1/4cup"
  australian_spoon | "20ml"
  tablespoon       | "1tbsp"
  teaspoon         | "1tsp"
  quarter_teaspoon | "1/4tsp"
}

// Returns each of these scoops once, from the largest to the smallest.
pub fn drawer(scoops: [Scoop]) -> List<Measure> {
  Scoop.all.filter(scoop => scoops.has(scoop)).flat_map(scoop => measures_of(:scoop, scoop.size))
}

// Scales to generate kitchens from. Some are too coarse for a small amount.
pub table Scale | step: Str {
  tenth_grams   | "0.1g"
  grams         | "1g"
  kilograms     | "0.001kg"
  two_grams     | "2g"
  five_grams    | "5g"
  ten_grams     | "10g"
  twentieths    | "0.05oz"
  tenths        | "0.1oz"
  eighths       | "1/8oz"
  quarters      | "1/4oz"
  pounds        | "0.01lb"
}

// What a JOIN calls it.
pub fn Scale.word(self) -> Text { "scale={@step}" }

pub fn shelf(scales: [Scale]) -> List<Measure> {
  scales.flat_map(scale => measures_of(:scale, scale.step))
}

// Every amount up to `most` that the measures make, with its fewest scoops, by a breadth-first
// search.
pub fn reachable(measures: [Measure], most: Int) -> Map<Int, Int> {
  var found = Map<Int, Int>(), queue = Deque<(Int, Int)>()
  queue.push_back((0, 0))
  while queue.pop_front() is some((ticks, scoops)) {
    for tool in measures {
      next = ticks + tool.size.ticks
      if next > most or found.has(next) { continue }
      found[next] = scoops + 1
      queue.push_back((next, scoops + 1))
    }
  }

  found
}
