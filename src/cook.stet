// One cook's progress through a show.
//
// All of it follows from the kitchen, the recipe and the cues, so it's never saved. A cook who
// joins again is taken through the same steps, and ends up in the same place.
import ./kitchen { Kitchen }
import ./measure { amount, portion_text }
import ./recipe { Name, Recipe }
import ./tally { Tally }

pub data Item { name: Name, tally: Tally }

pub type Cook {
  pub readonly kitchen: Kitchen,
  pub readonly items: List<Item>,  // in the recipe's order
}
  // A tally only uses its own measures, so neither the list nor what's left names a missing tool.
  claim every item in @items { @kitchen.has_tools_for(item.tally.measures) }

pub fn Cook.new(kitchen: Kitchen, recipe: Recipe) -> Cook {
  claim result.kitchen == kitchen

  // No ingredient is left off the list, or rounded away.
  claim result.items.size == recipe.ingredients.size
  claim every item in result.items { amount(item.tally.total) > 0 }

  items = recipe.ingredients.map(ingredient => Item {
    name: ingredient.name,
    tally: kitchen.start_tally(ingredient, recipe.servings),
  })

  Cook { kitchen, items }
}

pub fn Cook.list_lines(self) -> Text {
  @items.map(item => "LIST {item.name}: {portion_text(item.tally.total)}\n").join("")
}
