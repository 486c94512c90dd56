// One cook-along, and the rules for changing it.
import server/store
import ./recipe { Ingredient, Name, Recipe, Servings }
import ./refusal { Refusal }

const max_ingredients = 100

pub table Stage | description: Str {
  draft         | "isn't open yet"
  live          | "is already open"
}

pub type Show {
  pub readonly name: Name,
  pub readonly host: Text,
  pub readonly recipe: Recipe,
  pub readonly stage: Stage = :draft,
}

pub Show is store.Row

pub fn Show.new(name: Name, host: Str, servings: Servings) -> Show {
  Show { name, host, recipe: Recipe { servings } }
}

// The part of a show that its cooks wait on.
pub data Progress { stage: Stage }

pub fn Show.progress(self) -> Progress { Progress { stage: @stage } }

fn Show.check_stage(self, needed: Stage) {
  if @stage != needed { fail Refusal(:stage, "the show {@stage.description}") }
}

pub fn Show.add_ingredient(edit self, ingredient: Ingredient) {
  @check_stage(:draft)
  if @recipe.find(ingredient.name) is not none {
    fail Refusal(:exists, "the recipe already has {ingredient.name}")
  }

  if @recipe.ingredients.size >= max_ingredients {
    fail Refusal(:full, "a recipe can have {max_ingredients} ingredients")
  }

  @recipe.ingredients.push(ingredient)
}

// Fixes the recipe, so that cooks can be given their lists.
pub fn Show.open(edit self) {
  @check_stage(:draft)
  if @recipe.ingredients.is_empty() { fail Refusal(:missing, "the recipe has no ingredients") }
  @stage = :live
}
