// What the host is making, in the host's own amounts.
import ./fraction { Positive, Share }
import ./quantity { Dimension, Quantity, Ticks }

pub const max_servings = 1_000
pub const max_name_size = 40

pub type Servings = Int where 1 <= it <= max_servings

// The name of a show or an ingredient.
pub type Name = Text where is_name(it)

fn is_name(text: Str) -> Bool {
  1 <= text.size <= max_name_size and text.bytes.all(c => c is 'a'..='z' | '0'..='9' | '-')
}

// No food is a hundred times as heavy or as light as water.
pub fn is_plausible_density(volume: Ticks, weight: Ticks) -> Bool {
  volume <= 100 * weight and weight <= 100 * volume
}

// A volume of an ingredient, and what that weighs.
pub data Density { volume: Ticks, weight: Ticks } where is_plausible_density(volume, weight)

pub data Ingredient {
  name: Name,
  amount: Quantity,
  // This lets a cook weigh what the host scoops, or the other way around.
  density: Density? = none,
  cut: Ticks = quantity.tick_rate,  // A part that a piece can be cut into, if it's counted.
}

// A recipe that asks for half an onion has said that an onion can be halved, whatever its `cut` is.
pub fn Ingredient.smallest_part(self) -> Ticks { @cut.gcd(@amount.ticks) }

// Returns the part that the host cuts a piece into, by going from one share of `amount` to the
// next.
pub fn cut_between(amount: Quantity, before: Share?, after: Share) -> Ticks? {
  if amount.unit is not :piece { return none }
  cut_for(try fraction.part_between(amount.ticks, before, after))
}

// Only halves, thirds and quarters count, since a fifth of the eggs doesn't mean slicing one.
pub fn cut_for(added: Int) -> Ticks? {
  part = added.gcd(quantity.tick_rate)
  if quantity.tick_rate / part is 2..=4 { part } else { none }
}

pub spec fn Ingredient.can_be_measured_by(self, dimension: Dimension) -> Bool {
  own = @amount.unit.dimension
  dimension == own or (@density is not none and own is not :count and dimension is not :count)
}

// How much food some ticks are, in a unit by which the two sides of `1cup=125g` are equal.
pub spec fn Ingredient.food_in(self, ticks: Int, dimension: Dimension) -> Int {
  density = @density else return ticks
  ticks * if dimension is :volume { density.weight } else { density.volume }
}

// Whether a volume of this food is known to weigh that much, or more.
pub fn Ingredient.weighs_at_least(self, volume: Ticks, weight: Ticks) -> Bool {
  @density is some(density) and i128(volume) * density.weight >= i128(weight) * density.volume
}

// How the host's total of an ingredient differs from what was listed.
pub data Revision {
  // The part of the listed amount that isn't left out. It's none if all of it is.
  kept: Share? = fraction.all,
  host_extra: Int = 0,  // every extra, in the ticks of the host's amount
}

spec fn Revision.kept_terms(self) -> (Int, Int) {
  share = @kept else return (0, 1)
  (share.top, share.bottom)
}

// Whether `ticks` is the least that gives each of a cook's servings as much of the host's total.
pub spec fn Ingredient.scales_to(
  self,
  revision: Revision,
  ticks: Int,
  dimension: Dimension,
  host_servings: Int,
  servings: Int,
) -> Bool {
  (top, bottom) = revision.kept_terms()
  needed =
    @food_in(@amount.ticks * top + revision.host_extra * bottom, @amount.unit.dimension) * servings
  @can_be_measured_by(dimension)
    and @food_in(ticks - 1, dimension) * host_servings * bottom < needed
    and needed <= @food_in(ticks, dimension) * host_servings * bottom
}

// Returns the host's total for `servings`, in the ticks of a dimension, or none if the ingredient
// can't be measured that way. With no revision, that total is the listed amount. It rounds up to a
// tick, so that a trace doesn't vanish, and only once, since what's kept may not be whole ticks.
pub fn Ingredient.scaled(
  self,
  dimension: Dimension,
  host_servings: Servings,
  servings: Servings,
  revision: Revision = Revision {},
) -> Int? {
  claim (result is not none) == @can_be_measured_by(dimension)
  claim if result is some(ticks) {
    @scales_to(revision, ticks, dimension, host_servings, servings)
  }

  claim if revision == Revision {} and result is some(ticks) { ticks >= 1 }

  // A cook who's making as much gets the host's own amount.
  claim if revision == Revision {}
      and servings == host_servings
      and dimension == @amount.unit.dimension {
    result == @amount.ticks
  }

  // With `1cup=125g`, a host's cup is 125g to a cook who's making as much, and the other way
  // around.
  claim if revision == Revision {} and servings == host_servings and @density is some(density) {
    match (@amount.unit.dimension, dimension) {
      (:volume, :weight) => @amount.ticks != density.volume or result == density.weight
      (:weight, :volume) => @amount.ticks != density.weight or result == density.volume
      else => true
    }
  }

  (converted, original) = try @conversion(dimension)
  factor = i128(converted) * servings
  kept = if revision.kept is some(share) {
    (factor * @amount.ticks).mul_div(share.top, share.bottom, :ceiling) else never
  } else {
    0
  }

  divisor = original * host_servings
  ticks = Int((kept + factor * revision.host_extra + divisor - 1).floor_div(divisor))

  spec (top, bottom) = revision.kept_terms()
  spec needed = (@amount.ticks * top + revision.host_extra * bottom) * servings
  proof rounds_up_once(
    factor * @amount.ticks * top,
    bottom,
    kept,
    factor * revision.host_extra,
    divisor,
    ticks,
  )
  proof converts_fairly(self, dimension, (ticks - 1) * host_servings * bottom, needed)
  proof converts_fairly(self, dimension, ticks * host_servings * bottom, needed)
  prove if revision == Revision {} and servings == host_servings {
    (ticks - 1) * original < @amount.ticks * converted <= ticks * original
  }

  ticks
}

// Two equal amounts of this food: one in a dimension's ticks, and one in the host's.
fn Ingredient.conversion(self, dimension: Dimension) -> (Ticks, Ticks)? {
  match (@amount.unit.dimension, dimension, @density) {
    (from, to, _) if from == to => (1, 1)
    (:weight, :volume, some(density)) => (density.volume, density.weight)
    (:volume, :weight, some(density)) => (density.weight, density.volume)
    else => none
  }
}

// Rounding up a part of a sum makes no difference to rounding up the sum's quotient.
proof fn rounds_up_once(top: Int, bottom: Int, part: Int, rest: Int, divisor: Int, quotient: Int) {
  require bottom > 0, (part - 1) * bottom < top <= part * bottom
  require (quotient - 1) * divisor < part + rest <= quotient * divisor
  claim (quotient - 1) * divisor * bottom < top + rest * bottom <= quotient * divisor * bottom
}

proof fn converts_fairly(ingredient: Ingredient, dimension: Dimension, cooks: Int, hosts: Int) {
  claim if ingredient.conversion(dimension) is some((converted, original)) {
    (cooks * original < hosts * converted)
      == (ingredient.food_in(cooks, dimension)
        < ingredient.food_in(hosts, ingredient.amount.unit.dimension))
  }
}

pub data Recipe { servings: Servings, ingredients: List<Ingredient> = [] }
