// What a cook has and prefers, and which of their tools suit each ingredient.
import ./fraction { Fraction, Positive }
import ./measure { Kind, Measure, Part, amount }
import ./portions
import ./quantity { Dimension, Quantity, System, tick_rate }
import ./recipe { Ingredient, Servings }
import ./tally { Tally }

pub data Kitchen { servings: Servings, system: System, tools: List<Measure> }

// A guess in cups or spoons would name a tool just as a scoop does.
pub spec fn Kitchen.can_use(self, measure: Measure) -> Bool {
  measure.is_among(@tools) or needs_no_tool(measure)
}

spec fn needs_no_tool(measure: Measure) -> Bool {
  measure.kind is :piece | :eye and measure.size.unit is not :cup | :tbsp | :tsp
}

pub spec fn Kitchen.has_tools_for(self, measures: [Measure]) -> Bool {
  every measure in measures { @can_use(measure) }
}

// Whether a total is neither rounded away nor blown up. The limits are NOTES.md's, and are written
// out again so that they don't move with the code's.
pub spec fn Kitchen.is_fair_total(
  self,
  tally: Tally,
  ingredient: Ingredient,
  host_servings: Servings,
) -> Bool {
  first = tally.measures.first() else return false
  (dimension, total) = (first.size.unit.dimension, amount(tally.listed))
  wanted = ingredient.scaled(dimension, host_servings, @servings) else return false
  miss = (total - wanted).abs()
  finest_guess = match (dimension, @system) {
    (:weight, :metric) => tick_rate / 100         // 0.01 g
    (:weight, :us) => tick_rate * 2_835 / 10_000  // 0.01 oz
    else => tick_rate * 5 / 16                    // a pinch
  }

  total > 0
    and tally.wanted == wanted
    and (every measure in tally.measures { measure.size.unit.dimension == dimension })
    and match first.kind {
      :scoop | :fill(_) | :scale => 100 * miss <= 20 * wanted
      :piece => is_nearest(total, wanted, ingredient.cut)
        and (@servings != host_servings or total == ingredient.amount.ticks)
      :eye => 100 * miss <= 5 * wanted or is_nearest(total, wanted, finest_guess)
    }
}

// Whether `total` is within half a step of `wanted`, or has been rounded up to no more than one.
spec fn is_nearest(total: Int, wanted: Int, step: Int) -> Bool {
  2 * (total - wanted).abs() <= step or wanted < total <= step
}

// How far a total may be from the scaled recipe, in percent. Tools that do worse than a good miss
// give way to ones that the cook likes less, and those that do worse than the worst aren't used.
const good_miss = 5
const worst_miss = 20

const most_handy_scoops = 12
const enough_steps = 4
const teaspoon = quantity.Unit.tsp.ticks

// A scoop that's over a third of a cup has to be one that this many smaller ones can make.
const largest_lump = 80 * tick_rate
const most_scoops_in_a_scoop = 20

// Works out this cook's total for an ingredient, and how they'll measure it.
pub fn Kitchen.start_tally(self, ingredient: Ingredient, host_servings: Servings) -> Tally {
  claim @has_tools_for(result.measures)
  claim result.is_unused() and amount(result.listed) > 0
  claim @is_fair_total(result, ingredient, host_servings)

  need = Need { ingredient, host_servings, servings: @servings }
  if @best_tools(need) is some(method) { return Tally(method.measures, method.wanted) }
  method = without_tools(need, @system)

  // Stating this first makes the claim on the total quicker to prove.
  prove method.measures.size == 1 and (method.is_for(need, :piece) or method.is_for(need, :eye))
  Tally(method.measures, method.wanted)
}

data Need { ingredient: Ingredient, host_servings: Servings, servings: Servings }

fn Need.ticks_of(self, dimension: Dimension) -> Positive? {
  @ingredient.scaled(dimension, @host_servings, @servings)
}

// Some measures that are used together, and how many of their ticks the recipe asks for.
data Method { measures: List<Measure>, wanted: Positive }

spec fn Method.is_for(self, need: Need, kind: Kind) -> Bool {
  @measures.first() is some(first)
    and need.ticks_of(first.size.unit.dimension) == @wanted
    and first.kind == kind
    and every measure in @measures { measure.size.unit.dimension == first.size.unit.dimension }
}

spec fn Method.comes_close(self) -> Bool { portions.can_come_close(@measures, @wanted) }

spec fn Method.is_usable_for(self, need: Need) -> Bool {
  (@is_for(need, :scoop) or @is_for(need, :scale)) and @comes_close()
}

// Whether its measures are the cook's own tools, with none partly filled, and all of one kind.
spec fn Kitchen.owns(self, method: Method) -> Bool {
  every tool in method.measures { @tools.has(tool) and tool.kind == method.measures[0].kind }
}

fn Kitchen.best_tools(self, need: Need) -> Method? {
  claim if result is some(method) {
    every measure in method.measures { measure.is_among(@tools) }
  }

  claim if result is some(method) { method.is_usable_for(need) }

  var best: Method? = none, best_rank = (worst_miss + 1, -enough_steps, 0), needs_fills = true
  for choice in @choices(need.ingredient) {
    invariant best_rank.0 <= worst_miss or best_rank == (worst_miss + 1, -enough_steps, 0)

    for method in @methods(choice, need) {
      trial = method.try_out()
      if trial.passes() { return @for_any_cue(method, need) }
      if trial.is_accurate() { needs_fills = false }
      if trial.rank() < best_rank { (best, best_rank) = (method, trial.rank()) }
    }
  }

  if needs_fills and @methods(:any_scoops, need) is [full] {
    method = full.with_fills()
    if method.try_out().rank() < best_rank { return method }
  }

  @for_any_cue(try best, need)
}

// Scoops that suit a total may not suit the parts of it that the host will cue.
fn Kitchen.for_any_cue(self, chosen: Method, need: Need) -> Method {
  proved require chosen.is_usable_for(need) and @owns(chosen)
  claim result.is_usable_for(need)
  claim every measure in result.measures { measure.is_among(@tools) }

  method = @handiest(chosen, need)
  if method.has_a_lumpy_scoop() { method.with_fills() } else { method }
}

// If scoops aren't handy, a fine scale takes their place, or else the cook's others join them.
fn Kitchen.handiest(self, chosen: Method, need: Need) -> Method {
  proved require chosen.is_usable_for(need) and @owns(chosen)
  claim result.is_usable_for(need)
  claim @owns(result)

  if chosen.measures[0].kind is :scale or chosen.is_handy() { return chosen }
  for scale in @methods(:any_scale, need) {
    if need.ingredient.weighs_at_least(2 * teaspoon, scale.measures[0].size.ticks)
        and scale.try_out().passes() {
      return scale
    }
  }

  [all_scoops] = @methods(:any_scoops, need) else panic("the chosen scoops are the cook's")
  proof portions.more_come_as_close(chosen.measures, all_scoops.measures, chosen.wanted)
  all_scoops
}

fn Method.total(self) -> Int { measure.ticks_in(Tally(@measures, @wanted).listed) }

fn Method.is_handy(self) -> Bool {
  portions.can_make_each(@measures, teaspoon, @total(), most_handy_scoops)
}

fn Method.has_a_lumpy_scoop(self) -> Bool {
  @measures.last_where(tool => @is_lumpy(tool)) is some(smallest)
    and smallest.size.ticks <= @total()
}

// Whether a large scoop tends to go in all at once, since the smaller ones can't easily make it.
fn Method.is_lumpy(self, tool: Measure) -> Bool {
  size = tool.size.ticks
  if tool.kind is not :scoop or size <= largest_lump { return false }
  smaller = @measures.filter(other => other.size.ticks < size)
  not portions.can_make_each(smaller, size, size, most_scoops_in_a_scoop)
}

fn Method.with_fills(self) -> Method {
  proved require not @measures.is_empty() and every scoop in @measures { scoop.kind is :scoop }
  claim if @comes_close() { result.comes_close() } by {
    portions.more_come_as_close(@measures, result.measures, @wanted)
  }

  Method { ..self, measures: measure.with_fills(@measures) }
}

table Choice       | kind: Kind | dimension: Dimension | keeps_to_preferred_units: Bool {
  preferred_scale  | :scale     | :weight              | true
  preferred_scoops | :scoop     | :volume              | true
  any_scale        | :scale     | :weight              | false
  any_scoops       | :scoop     | :volume              | false
}

// A metric cook would rather weigh what the host weighs. Anything else is scooped if it can be.
fn Kitchen.choices(self, ingredient: Ingredient) -> [Choice; 4] {
  if @system is :metric and ingredient.amount.unit.dimension is :weight {
    [:preferred_scale, :preferred_scoops, :any_scale, :any_scoops]
  } else {
    [:preferred_scoops, :preferred_scale, :any_scoops, :any_scale]
  }
}

// Scoops are used together, but each scale is a method of its own.
fn Kitchen.methods(self, choice: Choice, need: Need) -> List<Method> {
  claim every method in result { method.is_for(need, choice.kind) and @owns(method) }
  claim if choice is :any_scoops and result is [method] {
    every tool in @tools { tool.kind is not :scoop or method.measures.has(tool) }
  }

  wanted = need.ticks_of(choice.dimension) else return []
  var measures = @tools.filter(
    tool => tool.kind == choice.kind and (@likes(tool) or not choice.keeps_to_preferred_units)
  )

  // Ties are settled too, so the order in which a cook names their tools makes no difference.
  if choice.kind is :scale {
    measures.sort_by(tool => (not @likes(tool), tool.size.ticks, -Int(tool.size.unit)))
    return measures.map(scale => Method { measures: [scale], wanted })
  }

  measures.sort_by(tool => (-tool.size.ticks, not @likes(tool), Int(tool.size.unit)))
  if measures.is_empty() { [] } else { [Method { measures, wanted }] }
}

// Spoons suit everyone. So do any scoops if the cook has none in their own units, or else they'd be
// told to count out a cup in tablespoons.
fn Kitchen.likes(self, tool: Measure) -> Bool {
  if (tool.size.unit.system else @system) == @system { return true }
  tool.kind is :scoop
    and not @tools.any(other => other.kind is :scoop and other.size.unit.system == @system)
}

data Trial {
  miss: Int,    // how far the total is from the recipe, in percent
  steps: Int,   // how finely cues can divide the total
  scoops: Int,  // how many a cue might take
}

fn Trial.is_accurate(self) -> Bool { @miss <= good_miss and @steps == enough_steps }

fn Trial.passes(self) -> Bool { @is_accurate() and @scoops <= most_handy_scoops }

// The lower the better. One good miss is as good as another.
fn Trial.rank(self) -> (Int, Int, Int) { (max(@miss, good_miss), -@steps, @scoops) }

fn Method.try_out(self) -> Trial {
  claim result.miss > worst_miss or @comes_close()
  claim result.steps <= enough_steps and result.scoops >= 0

  var tally = Tally(@measures, @wanted)
  total = measure.ticks_in(tally.listed)

  // A part can take far more scoops than the whole.
  third = tally.catch_up(Fraction(1, 3))
  Trial {
    miss: (100 * (total - @wanted).abs()).ceil_div(@wanted),
    steps: @steps_in(total),
    scoops: max(scoops_in(tally.listed), scoops_in(third)),
  }
}

fn scoops_in(portion: [Part]) -> Int {
  portion.sum(part => if part.measure.kind is :scoop | :fill(_) { part.count } else { 0 })
}

// Counts the steps in which cues can divide a total, up to enough. A small scoop may be no help:
// 250 ml isn't a whole number of tablespoons, so it's one step. A quarter teaspoon is always small
// enough.
fn Method.steps_in(self, total: Int) -> Int {
  span = max(total, teaspoon)

  // No step is wider than the largest measure, so a large total needs no search.
  if span >= enough_steps * @measures[0].size.ticks { return enough_steps }
  min(span / portions.widest_step(@measures, total), enough_steps)
}

fn without_tools(need: Need, system: System) -> Method {
  claim every measure in result.measures { needs_no_tool(measure) }

  if need.ticks_of(:count) is some(wanted) {
    cut = Quantity { ticks: need.ingredient.smallest_part(), unit: :piece }
    return Method { measures: [Measure { kind: :piece, size: cut }], wanted }
  }

  // A volume is easier to judge than a weight.
  if need.ticks_of(:volume) is some(wanted) {
    return by_eye(wanted, if system is :metric { metric_volumes } else { us_volumes })
  }

  weight = need.ticks_of(:weight) else panic("an ingredient has its own dimension")
  by_eye(weight, if system is :metric { metric_weights } else { us_weights })
}

// What a guess is rounded to. None is a cup or a spoon, which the cook may not own.
const metric_volumes = step_sizes("5ml 1ml 1pinch")
const us_volumes = step_sizes("1/4floz 0.05floz 1pinch")
const metric_weights = step_sizes("5g 1g 0.1g 0.01g")
const us_weights = step_sizes("1/4oz 0.05oz 0.01oz")

fn step_sizes(text: Str) -> List<Quantity> {
  text.words().map(word => Quantity.parse(word) else panic("a step is misspelled"))
}

// Takes the largest step that can't round by more than a good miss, or else the smallest.
fn by_eye(wanted: Positive, sizes: [Quantity]) -> Method {
  size = sizes.first_where(step => 50 * step.ticks <= good_miss * wanted) else sizes[sizes.size - 1]
  Method { measures: [Measure { kind: :eye, size }], wanted }
}
