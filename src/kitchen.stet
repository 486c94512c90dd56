// What a cook has and prefers, and which of their tools suit each ingredient.
import ./chart
import ./fraction { Fraction, Positive }
import ./measure { Kind, Measure, Part, amount }
import ./portions
import ./quantity { Dimension, Quantity, System, tick_rate }
import ./recipe { Ingredient, Servings }
import ./tally { Tally }

pub data Kitchen { servings: Servings, system: System, tools: List<Measure> }

// A guess in cups or spoons would name a tool just as a scoop does.
pub spec fn Kitchen.can_use(self, measure: Measure) -> Bool {
  measure.is_among(@tools) or needs_no_tool(measure)
}

spec fn needs_no_tool(measure: Measure) -> Bool {
  measure.kind is :piece | :eye and measure.size.unit is not :cup | :tbsp | :tsp
}

pub spec fn Kitchen.has_tools_for(self, measures: [Measure]) -> Bool {
  every measure in measures { @can_use(measure) }
}

// Whether a total is neither rounded away nor blown up. The limits are NOTES.md's, and are written
// out again so that they don't move with the code's.
pub spec fn Kitchen.is_fair_total(
  self,
  tally: Tally,
  ingredient: Ingredient,
  host_servings: Servings,
) -> Bool {
  first = tally.measures.first() else return false
  (dimension, total) = (first.size.unit.dimension, amount(tally.listed))
  wanted = ingredient.scaled(dimension, host_servings, @servings) else return false
  miss = (total - wanted).abs()
  finest_guess = match (dimension, @system) {
    (:weight, :metric) => tick_rate / 100         // 0.01 g
    (:weight, :us) => tick_rate * 2_835 / 10_000  // 0.01 oz
    else => tick_rate * 5 / 16                    // a pinch
  }

  total > 0
    and tally.wanted == wanted
    and (every measure in tally.measures { measure.size.unit.dimension == dimension })
    and match first.kind {
      :scoop | :fill(_) | :scale => 100 * miss <= 20 * wanted
      :piece => is_nearest(total, wanted, ingredient.cut)
        and (@servings != host_servings or total == ingredient.amount.ticks)
      :eye => 100 * miss <= 5 * wanted or is_nearest(total, wanted, finest_guess)
    }
}

// Whether `total` is within half a step of `wanted`, or has been rounded up to no more than one.
spec fn is_nearest(total: Int, wanted: Int, step: Int) -> Bool {
  2 * (total - wanted).abs() <= step or wanted < total <= step
}

// Works out this cook's total for an ingredient, and how they'll measure it.
pub fn Kitchen.start_tally(self, ingredient: Ingredient, host_servings: Servings) -> Tally {
  claim @has_tools_for(result.measures)
  claim result.is_unused()
  claim @is_fair_total(result, ingredient, host_servings)

  need = Need { ingredient, host_servings, servings: @servings }
  if @best_tools(need) is some(tally) { return tally }
  Method { measures, wanted } = without_tools(need, @system)

  // Stating this first makes the claim on the total quicker to prove.
  prove measures.size == 1
    and (need.comes_to(wanted, measures, :piece) or need.comes_to(wanted, measures, :eye))
  Tally(measures, wanted)
}

data Need { ingredient: Ingredient, host_servings: Servings, servings: Servings }

fn Need.ticks_of(self, dimension: Dimension) -> Positive? {
  Positive(try @ingredient.scaled(dimension, @host_servings, @servings))
}

// Whether the need is `wanted` ticks of these measures, the first of which is of this kind.
spec fn Need.comes_to(self, wanted: Int, measures: [Measure], kind: Kind) -> Bool {
  measures.first() is some(first)
    and @ticks_of(first.size.unit.dimension) == wanted
    and first.kind == kind
    and every measure in measures { measure.size.unit.dimension == first.size.unit.dimension }
}

// Whether a new tally scoops or weighs what's needed, and comes close to it.
spec fn Need.is_met_by(self, tally: Tally) -> Bool {
  (measures, wanted) = (tally.measures, tally.wanted)
  tally.is_unused()
    and (@comes_to(wanted, measures, :scoop) or @comes_to(wanted, measures, :scale))
    and portions.can_come_close(measures, wanted)
    and portions.is_close(amount(tally.listed), wanted)
}

// Whether these are the cook's own tools, with none partly filled, and all of one kind.
spec fn Kitchen.owns(self, measures: [Measure]) -> Bool {
  every tool in measures { @tools.has(tool) and tool.kind == measures[0].kind }
}

// Applies NOTES.md's rules on choosing tools in their order, as the rest of this file gives them.
// Returns none if no tools come close.
fn Kitchen.best_tools(self, need: Need) -> Tally? {
  claim if result is some(tally) {
    need.is_met_by(tally) and every measure in tally.measures { measure.is_among(@tools) }
  }

  trials = @try_level_tools(need)
  level = best_of(trials).map(best => @handiest(best.tally, need))
  @partly_filled(level, trials, need) else level
}

// **The first way to pass, or else the best.**

// Some measures that are used together, and how many of their ticks the recipe asks for.
data Method { measures: List<Measure>, wanted: Positive }

// Tries the methods in the cook's order of preference. Returns the first that passes, or else all.
fn Kitchen.try_level_tools(self, need: Need) -> List<Trial> {
  claim every trial in result {
    @owns(trial.tally.measures) and if trial.is_usable() { need.is_met_by(trial.tally) }
  }

  var trials = List<Trial>()
  for choice in @choices(need.ingredient) {
    for method in @methods(choice, need) {
      trial = method.try_out()
      if trial.passes() { return [trial] }
      trials.push(trial)
    }
  }

  trials
}

// The earlier wins a tie.
fn best_of(trials: [Trial]) -> read Trial? {
  best = try trials.min_by(trial => trial.rank())
  if best.is_usable() { best } else { none }
}

table Choice       | kind: Kind | dimension: Dimension | keeps_to_preferred_units: Bool {
  preferred_scale  | :scale     | :weight              | true
  preferred_scoops | :scoop     | :volume              | true
  any_scale        | :scale     | :weight              | false
  any_scoops       | :scoop     | :volume              | false
}

// A metric cook would rather weigh what the host weighs. Anything else is scooped if it can be.
fn Kitchen.choices(self, ingredient: Ingredient) -> [Choice; 4] {
  if @system is :metric and ingredient.amount.unit.dimension is :weight {
    [:preferred_scale, :preferred_scoops, :any_scale, :any_scoops]
  } else {
    [:preferred_scoops, :preferred_scale, :any_scoops, :any_scale]
  }
}

// Scoops are used together, but each scale is a method of its own.
fn Kitchen.methods(self, choice: Choice, need: Need) -> List<Method> {
  claim every method in result {
    need.comes_to(method.wanted, method.measures, choice.kind) and @owns(method.measures)
  }

  claim if choice is :any_scoops and result is [method] {
    every tool in @tools { tool.kind is not :scoop or method.measures.has(tool) }
  }

  wanted = need.ticks_of(choice.dimension) else return []
  var measures = @tools.filter(
    tool => tool.kind == choice.kind and (@likes(tool) or not choice.keeps_to_preferred_units)
  )

  // Ties are settled too, so the order in which a cook names their tools makes no difference.
  if choice.kind is :scale {
    measures.sort_by(tool => (not @likes(tool), tool.size.ticks, -Int(tool.size.unit)))
    return measures.map(scale => Method { measures: [scale], wanted })
  }

  measures.sort_by(tool => (-tool.size.ticks, not @likes(tool), Int(tool.size.unit)))
  if measures.is_empty() { [] } else { [Method { measures, wanted }] }
}

// Spoons suit everyone. So do any scoops if the cook has none in their own units, or else they'd be
// told to count out a cup in tablespoons.
fn Kitchen.likes(self, tool: Measure) -> Bool {
  if (tool.size.unit.system else @system) == @system { return true }
  tool.kind is :scoop
    and not @tools.any(other => other.kind is :scoop and other.size.unit.system == @system)
}

// How far a total may be from the scaled recipe, in percent. Tools that do worse than a good miss
// give way to ones that the cook likes less, and those that do worse than the worst aren't used.
const good_miss = 5
const worst_miss = 20

const enough_divisions = 4
const most_scoops_to_pass = 12
const teaspoon = quantity.Unit.tsp.ticks

data Trial {
  tally: Tally,    // as the method would start it
  miss: Int,       // how far the total is from the recipe, in percent
  divisions: Int,  // how finely cues can divide the total
  scoops: Int,     // for the total or a third of it, whichever takes more
}

fn Trial.is_usable(self) -> Bool { @miss <= worst_miss }

fn Trial.is_accurate(self) -> Bool { @miss <= good_miss and @divisions == enough_divisions }

fn Trial.passes(self) -> Bool { @is_accurate() and @scoops <= most_scoops_to_pass }

// The lower the better. One good miss is as good as another.
fn Trial.rank(self) -> (Int, Int, Int) { (max(@miss, good_miss), -@divisions, @scoops) }

fn Method.try_out(self) -> Trial {
  claim result.tally.measures == @measures and result.tally.wanted == @wanted
  claim result.tally.is_unused()
  claim result.divisions <= enough_divisions and result.scoops >= 0
  claim if result.is_usable() {
    portions.can_come_close(@measures, @wanted)
      and portions.is_close(amount(result.tally.listed), @wanted)
  }

  tally = Tally(@measures, @wanted)
  total = measure.ticks_in(tally.listed)

  // A part can take far more scoops than the whole.
  var rehearsal = copy tally
  third = rehearsal.catch_up(Fraction(1, 3))
  Trial {
    miss: (100 * (total - @wanted).abs()).ceil_div(@wanted),
    divisions: divisions_of(total, @measures),
    scoops: max(scoops_in(tally.listed), scoops_in(third)),
    tally,
  }
}

fn scoops_in(portion: [Part]) -> Int {
  portion.sum(part => if part.measure.kind is :scoop | :fill(_) { part.count } else { 0 })
}

// Counts how finely cues can divide a total, up to enough. A small scoop may be no help: 250 ml
// isn't a whole number of tablespoons, so it stays in one piece. A quarter teaspoon is always fine
// enough.
fn divisions_of(total: Int, measures: [Measure]) -> Int {
  span = max(total, teaspoon)

  // No gap is wider than the largest measure, so a large total needs no search.
  if span >= enough_divisions * measures[0].size.ticks { return enough_divisions }
  min(span / chart.widest_gap(measures, total), enough_divisions)
}

// **Handy scoops.** Those that suit a total may not suit the parts of it that the host will cue.

const most_handy_scoops = 12

// If scoops aren't handy, a fine scale takes their place, or else the cook's others join them.
fn Kitchen.handiest(self, chosen: Tally, need: Need) -> Tally {
  proved require need.is_met_by(chosen) and @owns(chosen.measures)
  claim need.is_met_by(result) and @owns(result.measures)

  if chosen.measures[0].kind is :scale or has_handy_scoops(chosen) { return chosen }
  for scale in @methods(:any_scale, need) {
    if not need.ingredient.weighs_at_least(2 * teaspoon, scale.measures[0].size.ticks) { continue }
    trial = scale.try_out()
    if trial.passes() { return trial.tally }
  }

  [all_scoops] = @methods(:any_scoops, need) else panic("the chosen scoops are the cook's")
  proof portions.more_come_as_close(chosen.measures, all_scoops.measures, chosen.wanted)
  Tally(all_scoops.measures, all_scoops.wanted)
}

fn has_handy_scoops(tally: Tally) -> Bool {
  total = measure.ticks_in(tally.listed)
  chart.can_make_multiples(tally.measures, teaspoon, total, most_handy_scoops)
}

// **Fills.**

// A scoop that's over a third of a cup has to be one that this many smaller ones can make.
const largest_lump = 80 * tick_rate
const most_scoops_in_a_scoop = 20

// Returns a tally whose scoops may be partly filled, in the two cases that call for one. `level` is
// what the earlier rules chose, from these trials.
fn Kitchen.partly_filled(self, level: Tally?, trials: [Trial], need: Need) -> Tally? {
  proved require if level is some(chosen) { need.is_met_by(chosen) and @owns(chosen.measures) }
  claim if result is some(tally) {
    need.is_met_by(tally) and every measure in tally.measures { measure.is_among(@tools) }
  }

  // Every level tool is too coarse, and fills do better.
  if not trials.any(trial => trial.is_accurate()) and @methods(:any_scoops, need) is [all_scoops] {
    filled = Method { ..all_scoops, measures: measure.with_fills(all_scoops.measures) }.try_out()
    if filled.is_usable() and trials.all(trial => filled.rank() < trial.rank()) {
      return filled.tally
    }
  }

  // Or one of the chosen scoops would tend to go in all at once.
  chosen = try level
  if not has_a_lumpy_scoop(chosen) { return none }
  measures = measure.with_fills(chosen.measures)
  proof portions.more_come_as_close(chosen.measures, measures, chosen.wanted)
  Tally(measures, Positive(chosen.wanted))
}

fn has_a_lumpy_scoop(tally: Tally) -> Bool {
  total = measure.ticks_in(tally.listed)

  // The smallest come last, and are the quickest to ask about.
  for tool in reverse tally.measures {
    if tool.size.ticks <= total and is_lumpy(tool, tally.measures) { return true }
  }

  false
}

// Whether a scoop is large, and the smaller ones can't easily make it.
fn is_lumpy(tool: Measure, measures: [Measure]) -> Bool {
  size = tool.size.ticks
  if tool.kind is not :scoop or size <= largest_lump { return false }
  smaller = measures.filter(other => other.size.ticks < size)
  not chart.can_make(smaller, size, most_scoops_in_a_scoop)
}

// **No tools.** Pieces are counted, and anything else is judged by eye.

fn without_tools(need: Need, system: System) -> Method {
  claim every measure in result.measures { needs_no_tool(measure) }

  if need.ticks_of(:count) is some(wanted) {
    cut = Quantity { ticks: need.ingredient.smallest_part(), unit: :piece }
    return Method { measures: [Measure { kind: :piece, size: cut }], wanted }
  }

  // A volume is easier to judge than a weight.
  if need.ticks_of(:volume) is some(wanted) {
    return by_eye(wanted, if system is :metric { metric_volumes } else { us_volumes })
  }

  weight = need.ticks_of(:weight) else panic("an ingredient has its own dimension")
  by_eye(weight, if system is :metric { metric_weights } else { us_weights })
}

// What a guess is rounded to. None is a cup or a spoon, which the cook may not own.
const metric_volumes = step_sizes("5ml 1ml 1pinch")
const us_volumes = step_sizes("1/4floz 0.05floz 1pinch")
const metric_weights = step_sizes("5g 1g 0.1g 0.01g")
const us_weights = step_sizes("1/4oz 0.05oz 0.01oz")

fn step_sizes(text: Str) -> List<Quantity> {
  text.words().map(word => Quantity.parse(word) else panic("a step is misspelled"))
}

// Takes the largest step that can't round by more than a good miss, or else the smallest.
fn by_eye(wanted: Positive, sizes: [Quantity]) -> Method {
  size = sizes.first_where(step => 50 * step.ticks <= good_miss * wanted) else sizes[sizes.size - 1]
  Method { measures: [Measure { kind: :eye, size }], wanted }
}
