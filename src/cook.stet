// One cook's progress through a show.
//
// All of it follows from the kitchen, the recipe and the cues, so it's never saved. A cook who
// joins again is taken through the same steps, and ends up in the same place.
import ./cooking { Temperature, Time }
import ./cue { Action }
import ./fraction { Share }
import ./kitchen { Kitchen }
import ./measure { Part, amount, portion_text, uses_only }
import ./quantity { Ticks }
import ./recipe { Ingredient, Recipe, Revision, Servings, cut_between, cut_for }
import ./tally { Tally, is_cut_from }

pub data Item {
  ingredient: Ingredient,
  host_extra: Int = 0,  // every extra, in the ticks of the host's amount
  tally: Tally,
}

// The host's total, scaled and converted for this cook, if the host has `kept` that part of what
// was listed.
fn Item.wanted(self, kept: Share?, host_servings: Servings, servings: Servings) -> Int {
  revision = Revision { kept, host_extra: @host_extra }
  @ingredient.scaled(@tally.dimension(), host_servings, servings, revision)
    else panic("an ingredient is measured one way throughout")
}

// What the host has kept is written out again here, so that it doesn't move with the code's.
spec fn Item.aims_at_hosts_total(self, host_servings: Int, servings: Int) -> Bool {
  kept = if @tally.is_rest_left_out { @tally.used } else { fraction.all }
  revision = Revision { kept, host_extra: @host_extra }
  @tally.measures.first() is some(first)
    and @ingredient.scales_to(
      revision, @tally.wanted, first.size.unit.dimension, host_servings, servings,
    )
}

fn Item.add(edit self, used: Share) -> List<Part> {
  if cut_between(@ingredient.amount, @tally.used, used) is some(part) { @tally.cut(part) }
  @tally.catch_up(used)
}

fn Item.add_extra(
  edit self,
  extra: Ticks,
  host_servings: Servings,
  servings: Servings,
) -> List<Part> {
  if @ingredient.amount.unit is :piece and cut_for(extra) is some(part) { @tally.cut(part) }
  @host_extra += extra
  kept = if @tally.is_rest_left_out { @tally.used } else { fraction.all }
  @tally.add_extra(@wanted(kept, host_servings, servings))
}

// The host keeps only what they've used so far.
fn Item.leave_out(edit self, host_servings: Servings, servings: Servings) -> List<Part> {
  @tally.leave_out(@wanted(@tally.used, host_servings, servings))
}

// What an action does to the item at `at`, apart from the amount that the cook adds.
spec fn Item.follows_from(self, was: Item, at: Int, action: Action) -> Bool {
  (now, before) = (@tally, was.tally)
  match action {
    :add(item, used) if item == at => now.used == used
      and now.is_rest_left_out == before.is_rest_left_out
      and @host_extra == was.host_extra
      and now.wanted == before.wanted
      and now.cook_extra == before.cook_extra
      and now.rounding == before.rounding
    :more(item, extra) if item == at => now.used == before.used
      and now.is_rest_left_out == before.is_rest_left_out
      and @host_extra == was.host_extra + extra
      and now.told == before.told
      and now.rounding == before.rounding
    :leave(item) if item == at => now.used == before.used
      and now.is_rest_left_out
      and @host_extra == was.host_extra
      and now.rounding == now.rounding_now()
    else => identical(self, was)
  }
}

spec fn Item.is_new(self, ingredient: Ingredient) -> Bool {
  @ingredient == ingredient and @host_extra == 0 and @tally.is_unused()
}

// A cue, as it applies to one kitchen.
pub type Instruction =
  | add(item: Size, portion: List<Part>)
  | more(item: Size, extra: List<Part>, total: List<Part>)
  | leave(item: Size, left_over: List<Part>, total: List<Part>)
  | fetch(item: Size, listed: List<Part>)
  | time(Time)
  | heat(Temperature)
  | say

// The parts of every amount in it.
spec fn Instruction.parts(self) -> [Part] {
  match self {
    :add(_, portion) | :fetch(_, portion) => portion
    :more(_, portion, total) | :leave(_, portion, total) => portion + total
    :time(_) | :heat(_) | :say => []
  }
}

pub spec fn added(instructions: [Instruction], item: Int) -> Int {
  instructions.sum(instruction => match instruction {
    :add(named, portion) => if named == item { amount(portion) } else { 0 }
    :more(named, extra, _) => if named == item { amount(extra) } else { 0 }
    :leave(_, _, _) | :fetch(_, _) | :time(_) | :heat(_) | :say => 0
  })
}

// The last total that a cue has given for an ingredient, if any has.
spec fn changed_total(instructions: [Instruction], item: Int) -> Int? {
  last = try instructions.last()
  if last is :more(named, _, total) | :leave(named, _, total) and named == item {
    return amount(total)
  }

  changed_total(instructions[..instructions.size - 1], item)
}

pub type Cook {
  pub readonly kitchen: Kitchen,
  pub readonly host_servings: Servings,
  pub readonly items: List<Item>,  // in the recipe's order, and then as they were fetched
  pub readonly heard: ProofOnly<List<Instruction>> = proof_only([]),
}
  // Each tally has counted exactly what this cook has been told to add, and has the total that they
  // were last given.
  claim every at, item in @items { item.tally.in_bowl() == added(@heard, at) }
  claim every at, item in @items { item.tally.total() == @latest_total(at) }
  claim every at: Int {
    at < @items.size or (added(@heard, at) == 0 and changed_total(@heard, at) is none)
  }

  // A tally's only tools are its measures, so neither the list nor what's left names a missing one.
  claim every item in @items { @kitchen.has_tools_for(item.tally.measures) }

pub spec fn Cook.latest_total(self, item: Int) -> Int {
  changed_total(@heard, item) else amount(@items[item].tally.listed)
}

pub fn Cook.new(kitchen: Kitchen, recipe: Recipe) -> Cook {
  claim result.kitchen == kitchen
    and result.host_servings == recipe.servings
    and result.heard.is_empty()

  // No ingredient is left off the list, rounded away or blown up.
  claim result.items.size == recipe.ingredients.size
  claim every at, item in result.items {
    ingredient = recipe.ingredients[at]
    item.is_new(ingredient) and kitchen.is_fair_total(item.tally, ingredient, recipe.servings)
  }

  var items = List<Item>()
  for ingredient in recipe.ingredients {
    push_item(edit items, ingredient, kitchen.start_tally(ingredient, recipe.servings))
  }

  Cook { kitchen, host_servings: recipe.servings, items }
}

fn push_item(edit items: List<Item>, ingredient: Ingredient, take tally: Tally) {
  // A copy of every fill for each ingredient could outgrow a connection's share of memory.
  for earlier in items { tally.share_measures(earlier.tally) }

  items.push(Item { ingredient, tally })
}

// Adapts the show's next cue to this kitchen.
pub fn Cook.follow(edit self, action: Action) -> Instruction {
  claim @heard == old @heard + [result]

  // The kitchen and the list stay as they were when the cook joined.
  claim @kitchen == old @kitchen and @host_servings == old @host_servings
  claim @items.size == old @items.size + if action is :fetch(_, _) { 1 } else { 0 }
  claim every at, was in old @items {
    item = @items[at]
    item.ingredient == was.ingredient
      and item.tally.listed == was.tally.listed
      and (item.tally.measures == was.tally.measures
        or is_cut_from(item.tally.measures, was.tally.measures))
  }

  // **Totals.** Once the host has none of an ingredient left, the cook's cues for it add up exactly
  // to their latest total, whatever comes after.
  claim every at in 0..old @items.size {
    if action.uses_up(at) or added(old @heard, at) == (old self).latest_total(at) {
      added(@heard, at) == @latest_total(at)
    }
  }

  // Whatever the cues are, the cook is never told to use more than that.
  claim every at in 0..@items.size { added(@heard, at) <= @latest_total(at) }

  // **Extras.** The total goes up by just what the cook adds, which is near the host's extra.
  claim if action is :more(item, _) {
    result is :more(named, extra, total)
      and named == item
      and amount(total) == (old self).latest_total(item) + amount(extra)
      and @items[item].tally.is_fair_extra((old @items)[item].tally, amount(extra))
  }

  claim if action is :more(item, _) | :leave(item) {
    @items[item].aims_at_hosts_total(@host_servings, @kitchen.servings)
  }

  // **Leaving out.** The new total is just what the cook has added, and the rest is left over.
  claim if action is :leave(item) {
    result is :leave(named, left_over, total)
      and named == item
      and amount(total) == added(old @heard, item)
      and amount(total) + amount(left_over) == (old self).latest_total(item)
  }

  // **Fetching.** A new ingredient starts out as one on the list does.
  claim if action is :fetch(at, ingredient) {
    at == old @items.size
      and result == :fetch(at, @items[at].tally.listed)
      and @items[at].is_new(ingredient)
      and @kitchen.is_fair_total(@items[at].tally, ingredient, @host_servings)
  }

  // **Pace.** A cue is for the ingredient that the host added, and leaves the cook near the host's
  // share of it so far, whatever the earlier cues came to.
  claim if action is :add(item, used) {
    result is :add(named, _)
      and named == item
      and @items[item].tally.keeps_pace(
        added(old @heard, item) - @items[item].tally.cook_extra,
        used,
      )
  }

  // **Steps.** No cue's own amount is lost or doubled to make up for another's rounding.
  claim if action is :add(item, used) {
    result is :add(_, portion) and (old @items)[item].tally.is_fair_cue(amount(portion), used)
  }

  // An ADD's own share is counted from the last one for its ingredient, and the host's total from
  // every change to it.
  claim every at, was in old @items { @items[at].follows_from(was, at, action) }

  // **Tools.** Every cup, spoon and scale in a cue is one that the cook owns, full or partly
  // filled.
  claim every part in result.parts() {
    @kitchen.can_use(part.measure)
      and if part.measure.kind is :scoop | :scale { @kitchen.tools.has(part.measure) }
      and if part.measure.kind is :fill(_) { part.measure.is_among(@kitchen.tools) }
  }

  // **Times and temperatures** are the host's, whatever the servings are.
  claim if action is :time(time) { result == :time(time) }
  claim if action is :heat(hosts) {
    result is :heat(cooks) and cooks.system == @kitchen.system and cooks.is_rounded_from(hosts)
  }

  instruction: Instruction = match action {
    :add(item, used) => :add(item, @items[item].add(used))
    :more(item, extra) => {
      portion = @items[item].add_extra(extra, @host_servings, @kitchen.servings)
      :more(item, portion, @items[item].tally.total_portion())
    }
    :leave(item) => {
      left_over = @items[item].leave_out(@host_servings, @kitchen.servings)
      :leave(item, left_over, @items[item].tally.total_portion())
    }
    :fetch(item, ingredient) => {
      if item != @items.size { panic("a cook follows every cue, in order") }
      push_item(edit @items, ingredient, @kitchen.start_tally(ingredient, @host_servings))
      :fetch(item, @items[item].tally.listed)
    }
    :time(time) => :time(time)
    :heat(temperature) => :heat(temperature.in_system(@kitchen.system))
    :say => :say
  }

  // Stating this first makes the claim on tools much quicker to prove.
  prove if instruction is :more(item, _, _) | :leave(item, _, _) {
    uses_only(instruction.parts(), @items[item].tally.measures)
      and @kitchen.has_tools_for(@items[item].tally.measures)
  }

  @heard = proof_only(@heard + [instruction])
  instruction
}

pub fn Cook.has_used_everything(self) -> Bool {
  claim if result {
    every at in 0..@items.size { added(@heard, at) == @latest_total(at) }
  }

  @items.all(item => item.tally.left.is_empty() or item.tally.is_rest_left_out)
}

pub fn Cook.cue_line(self, number: Int, instruction: Instruction, note: Str) -> Text {
  words: Text = match instruction {
    :add(item, portion) => "ADD {@name_of(item)}: {portion_text(portion)}"
    :more(item, extra, total) =>
      "MORE {@name_of(item)}: {portion_text(extra)}, total {portion_text(total)}"
    :leave(item, left_over, total) =>
      "LEAVE {@name_of(item)}: {portion_text(left_over)}, total {portion_text(total)}"
    :fetch(item, listed) => "FETCH {@name_of(item)}: {portion_text(listed)}"
    :time(time) => "TIME {time.text()}"
    :heat(temperature) => "HEAT {temperature.text()}"
    :say => "SAY"
  }

  if note.is_empty() { "CUE {number} {words}\n" } else { "CUE {number} {words} | {note}\n" }
}

fn Cook.name_of(self, item: Size) -> Str { @items[item].ingredient.name }

// These go out before the first cue, so they never have an ingredient that was fetched.
pub fn Cook.list_lines(self) -> Text {
  @items.map(item => "LIST {item.ingredient.name}: {portion_text(item.tally.listed)}\n").join("")
}
