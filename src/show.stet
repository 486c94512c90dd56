// One cook-along, and the rules for changing it.
import server/store
import ./cue { Action, Call, Cue, Dose }
import ./figure { would_scale_time_or_heat }
import ./fraction { Fraction, Share, grows_by }
import ./quantity { Quantity, Ticks }
import ./recipe { Ingredient, Name, Recipe, Servings }
import ./refusal { Refusal }

const max_ingredients = 100
const max_cues = 2_000

pub table Stage | description: Str {
  draft         | "isn't open yet"
  live          | "is already open"
  ended         | "has ended"
}

pub type Show {
  pub readonly name: Name,
  pub readonly host: Text,
  pub readonly recipe: Recipe,  // as it was opened, which is what the lists give
  pub readonly stage: Stage = :draft,
  pub readonly cue_count: Size = 0,
  used: Map<Text, Share> = Map(),  // for each ingredient that an ADD or a LEAVE has named
  fetched: List<Ingredient> = [],
  extras: Map<Text, Ticks> = Map(),  // the sum of each ingredient's
}

pub Show is store.Row

pub fn Show.new(name: Name, host: Str, servings: Servings) -> Show {
  Show { name, host, recipe: Recipe { servings } }
}

// An ingredient's place, or `item`, counts those that were listed and then those that were fetched.
pub spec fn Show.ingredients(self) -> [Ingredient] { @recipe.ingredients + @fetched }

fn Show.ingredient_count(self) -> Int {
  claim result == @ingredients().size

  @recipe.ingredients.size + @fetched.size
}

fn Show.ingredient(self, item: Int) -> read Ingredient {
  claim @ingredients().get(item) == result

  listed = @recipe.ingredients.size
  if item < listed { @recipe.ingredients[item] } else { @fetched[item - listed] }
}

// How much of an ingredient the host has added or left out so far, if any.
pub spec fn Show.used_of(self, name: Str) -> Share? { @used.get(name) }

pub fn Show.extra_of(self, name: Str) -> Int { @extras.get(name) else 0 }

// What's true of every show that this module's functions make. As a claim on the type, it would be
// tested on each row that's read, so state.stet proves it of the saved shows instead.
pub spec fn Show.is_valid(self) -> Bool {
  ingredients = @ingredients()

  // A cue names its ingredient, so it could never reach a second one with that name.
  (every at, ingredient in ingredients {
    every earlier in 0..at { ingredients[earlier].name != ingredient.name }
  })
    and (every name, _ in @used {
      any ingredient in ingredients { ingredient.name == name }
    })
    and match @stage {
      :draft => @cue_count == 0 and @used.is_empty() and @fetched.is_empty()
      :live => true
      :ended => every ingredient in ingredients {
        @used_of(ingredient.name) is some(share) and share.top == share.bottom
      }
    }
}

// The part of a show that its cooks wait on.
pub data Progress { stage: Stage, cue_count: Size }

pub fn Show.progress(self) -> Progress { Progress { stage: @stage, cue_count: @cue_count } }

fn Show.check_stage(self, needed: Stage) {
  if @stage != needed { fail Refusal(:stage, "the show {@stage.description}") }
}

// Returns an ingredient with its place, whether it was listed or fetched.
fn Show.find(self, name: Str) -> (Size, Ingredient)? {
  claim (result is none) == every ingredient in @ingredients() { ingredient.name != name }
  claim if result is some((item, found)) {
    @ingredients().get(item) == found and found.name == name
  }

  for item in 0..@ingredient_count() {
    if @ingredient(item).name == name { return (item, @ingredient(item)) }
  }

  none
}

fn Show.check_new(self, ingredient: Ingredient) {
  if @find(ingredient.name) is not none {
    fail Refusal(:exists, "the recipe already has {ingredient.name}")
  }

  if @ingredient_count() >= max_ingredients {
    fail Refusal(:full, "a recipe can have {max_ingredients} ingredients")
  }
}

pub fn Show.add_ingredient(edit self, ingredient: Ingredient) {
  @check_stage(:draft)
  @check_new(ingredient)
  @recipe.ingredients.push(ingredient)
}

// Fixes the recipe, so that cooks can be given their lists.
pub fn Show.open(edit self) {
  @check_stage(:draft)
  if @recipe.ingredients.is_empty() { fail Refusal(:missing, "the recipe has no ingredients") }
  @stage = :live
}

// Whether an action is for the ingredient that the host named, and adds the host's dose to their
// earlier ones.
pub spec fn Show.is_next_add(self, name: Str, dose: Dose, action: Action) -> Bool {
  action is :add(item, used)
    and @ingredients().get(item) is some(ingredient)
    and ingredient.name == name
    and adds_dose(ingredient, @used_of(name), dose, used)
}

// Returns the show's next cue, whose number is then `cue_count`.
pub fn Show.publish(edit self, call: Call) -> Cue {
  // **The cue** is what the host called, and its note scales figures but no time or temperature.
  claim if succeeds { result.call == call and result.is_right_for(@ingredients()) }
  claim if succeeds {
    result.scales_figures and not would_scale_time_or_heat(call.note)
  }

  // **The show** has to be live. It gains one cue, and can change in just the three ways below.
  claim if fails { identical(self, old self) }
  claim if succeeds {
    old @stage is :live and identical(self, Show {
      ..old self,
      cue_count: old @cue_count + 1,
      used: @used,
      fetched: @fetched,
      extras: @extras,
    })
  }

  // **What's used.** An ADD adds its dose, a LEAVE uses up the rest, and nothing else uses any.
  claim if succeeds and call.direction is :add(name, dose) {
    (old self).is_next_add(name, dose, result.action)
      and result.action is :add(_, used)
      and @used_of(name) == used
  }

  claim if succeeds and call.direction is :leave(name) { @is_used_up(name) }
  claim every other: Text {
    (succeeds and call.direction is :add(name, _) | :leave(name) and name == other)
      or @used_of(other) == (old self).used_of(other)
  }

  // **What's fetched.** Only a FETCH brings in an ingredient, and it comes last.
  claim if succeeds and call.direction is :fetch(ingredient) {
    @fetched == old @fetched + [ingredient]
  } else {
    @fetched == old @fetched
  }

  // **Extras.** Only a MORE adds to them, and just to those of its own ingredient.
  claim every name: Text {
    @extra_of(name)
      == (old self).extra_of(name)
        + if succeeds and call.direction is :more(named, amount) and named == name {
          amount.ticks
        } else {
          0
        }
  }

  // **What's accepted.** An extra is, even when none is left, so long as the sum is an amount.
  claim if old @stage is :live
      and old @cue_count < 2_000
      and call.direction is :more(name, amount) {
    succeeds
      == ((old self).find(name) is some((_, found))
        and found.amount.unit.dimension == amount.unit.dimension
        and found.amount.ticks + (old self).extra_of(name) + amount.ticks <= quantity.max_ticks
        and not would_scale_time_or_heat(call.note))
  }

  // Whatever has been cued, the host can always finish an ingredient.
  claim if old @stage is :live and call.direction is :add(name, :rest) | :leave(name) {
    succeeds
      == (@ingredients().any(ingredient => ingredient.name == name)
        and not (old self).is_used_up(name)
        and not would_scale_time_or_heat(call.note))
  }

  @check_stage(:live)

  // Each ingredient has only one rest, and the show couldn't end without it.
  if @cue_count >= max_cues and call.direction is not :add(_, :rest) | :leave(_) {
    fail Refusal(:full, "a show can have {max_cues} cues")
  }

  // The parser can't refuse these, since one that's already saved may be sent again.
  if would_scale_time_or_heat(call.note) {
    fail Refusal(:bad, "a time or a temperature mustn't be scaled, so take the braces off")
  }

  action: Action = match call.direction {
    :add(name, dose) => @use_ingredient(name, dose)
    :more(name, amount) => @add_extra(name, amount)
    :leave(name) => @leave_out(name)
    :fetch(ingredient) => @fetch(ingredient)
    :time(time) => :time(time)
    :heat(temperature) => :heat(temperature)
    :say => :say
  }

  @cue_count += 1
  Cue { call, action, scales_figures: true }
}

// With an ingredient left over, no cook's cues would add up to their total.
pub fn Show.end(edit self) {
  claim succeeds
    == (old @stage is :live and every ingredient in (old self).ingredients() {
      (old @used).get(ingredient.name) is some(share) and share.top == share.bottom
    })

  @check_stage(:live)
  names = List.filled_by(@ingredient_count(), item => @ingredient(item).name)
  unused = names.filter(name => not @is_used_up(name))
  if not unused.is_empty() {
    fail Refusal(:unused, "first add the rest of {unused.join(", ")}")
  }

  @stage = :ended
}

fn Show.is_used_up(self, name: Str) -> Bool { @used.get(name) is some(share) and share.is_one() }

fn Show.find_known(self, name: Name) -> (Size, Ingredient) {
  @find(name) else fail Refusal(:missing, "the recipe has no {name}")
}

// Finds an ingredient that the host still has some of.
fn Show.find_unused(self, name: Name) -> (Size, Ingredient) {
  found = @find_known(name)
  if @is_used_up(name) { fail Refusal(:over, "there is no {name} left") }
  found
}

fn Show.use_ingredient(edit self, name: Name, dose: Dose) -> Action {
  (item, ingredient) = @find_unused(name)
  used = used_after(ingredient, @used.get(name), dose)
  @used[name] = used
  :add(item, used)
}

fn Show.add_extra(edit self, name: Name, amount: Quantity) -> Action {
  (item, ingredient) = @find_known(name)
  listed = ingredient.amount
  if amount.unit.dimension != listed.unit.dimension {
    fail Refusal(:bad, "give a {listed.unit.dimension.name} of {name}")
  }

  extra = @extra_of(name) + amount.ticks
  if listed.ticks + extra > quantity.max_ticks {
    fail Refusal(:bad, "that would be too much {name} in all")
  }

  @extras[name] = extra
  :more(item, amount.ticks)
}

fn Show.leave_out(edit self, name: Name) -> Action {
  (item, _) = @find_unused(name)
  @used[name] = fraction.all
  :leave(item)
}

fn Show.fetch(edit self, ingredient: Ingredient) -> Action {
  @check_new(ingredient)
  item = @ingredient_count()
  @fetched.push(ingredient)
  :fetch(item, ingredient)
}

// Whether `after` is what's been used of an ingredient once a dose is added to `before`.
spec fn adds_dose(ingredient: Ingredient, before: Share?, dose: Dose, after: Share) -> Bool {
  whole = ingredient.amount
  match dose {
    :rest => after.top == after.bottom
    :share(share) => grows_by(before, share.top, share.bottom, after)
    :amount(part) => part.unit.dimension == whole.unit.dimension
      and grows_by(before, part.ticks, whole.ticks, after)
  }
}

fn used_after(ingredient: Ingredient, before: Share?, dose: Dose) -> Share {
  claim if succeeds { adds_dose(ingredient, before, dose, result) }
  claim if dose is :rest { succeeds }

  (name, whole) = (ingredient.name, ingredient.amount)
  added: Fraction = match dose {
    :rest => return fraction.all
    :share(share) => share
    :amount(part) if part.unit.dimension == whole.unit.dimension =>
      Fraction(part.ticks, whole.ticks)
    :amount(_) =>
      fail Refusal(:bad, "give a {whole.unit.dimension.name}, or a share such as 1/2 of {name}")
  }

  sum = if before is some(earlier) { earlier.plus(added) } else { added }
  total = sum else fail Refusal(:bad, "that share is too fine to add to the earlier ones")
  Share.of(total) else fail Refusal(:over, "there isn't that much {name} left")
}
