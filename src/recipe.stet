// What the host is making, in the host's own amounts.
import ./fraction { Positive }
import ./quantity { Dimension, Quantity, Ticks }

pub const max_servings = 1_000
pub const max_name_size = 40

pub type Servings = Int where 1 <= it <= max_servings

// The name of a show or an ingredient.
pub type Name = Text where is_name(it)

fn is_name(text: Str) -> Bool {
  1 <= text.size <= max_name_size and text.bytes.all(c => c is 'a'..='z' | '0'..='9' | '-')
}

// No food is a hundred times as heavy or as light as water.
pub fn is_plausible_density(volume: Ticks, weight: Ticks) -> Bool {
  volume <= 100 * weight and weight <= 100 * volume
}

// A volume of an ingredient, and what that weighs.
pub data Density { volume: Ticks, weight: Ticks } where is_plausible_density(volume, weight)

pub data Ingredient {
  name: Name,
  amount: Quantity,
  // This lets a cook weigh what the host scoops, or the other way around.
  density: Density? = none,
  cut: Ticks = quantity.tick_rate,  // The smallest part of a piece, if it's counted.
}

// Returns the ticks of a dimension that make `servings`, or none if the ingredient can't be
// measured that way. It rounds up to a tick, so that a trace doesn't vanish.
pub fn Ingredient.scaled(
  self,
  dimension: Dimension,
  host_servings: Servings,
  servings: Servings,
) -> Positive? {
  (converted, original): (Int, Int) = match (@amount.unit.dimension, dimension, @density) {
    (from, to, _) if from == to => (1, 1)
    (:weight, :volume, some(density)) => (density.volume, density.weight)
    (:volume, :weight, some(density)) => (density.weight, density.volume)
    else => return none
  }

  (@amount.ticks * servings).mul_div(converted, original * host_servings, :ceiling)
    else panic("amounts, servings and densities are limited")
}

pub data Recipe { servings: Servings, ingredients: List<Ingredient> = [] }

pub fn Recipe.find(self, name: Str) -> Size? {
  @ingredients.find_where(ingredient => ingredient.name == name)
}
