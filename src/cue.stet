// A cue on its way: as the host calls it, and then as it's published to every kitchen.
import ./cooking { Temperature, Time }
import ./figure
import ./fraction { Share }
import ./quantity { Quantity, Ticks }
import ./recipe { Ingredient, Name, Servings }

// How much of an ingredient the host adds. A share is of the recipe's whole amount.
pub type Dose = share(Share) | amount(Quantity) | rest

pub type Direction =
  | add(ingredient: Name, dose: Dose)
  | more(ingredient: Name, amount: Quantity)
  | leave(ingredient: Name)
  | fetch(Ingredient)
  | time(Time)
  | heat(Temperature)
  | say

pub data Call { direction: Direction, note: Text }

// `item` is the ingredient's place in the recipe, or after that among those fetched. `used` counts
// this cue and all the earlier ones.
pub type Action =
  | add(item: Size, used: Share)
  | more(item: Size, extra: Ticks)
  | leave(item: Size)
  | fetch(item: Size, ingredient: Ingredient)
  | time(Time)
  | heat(Temperature)
  | say

// Whether the host has none of an ingredient left after this.
pub spec fn Action.uses_up(self, item: Int) -> Bool {
  match self {
    :add(named, used) => named == item and used.top == used.bottom
    :leave(named) => named == item
    else => false
  }
}

pub data Cue {
  call: Call,  // This is kept so that it can be recognized if the host sends it again.
  action: Action,
  // This is false if the cue was saved before there were figures. Cooks have read its braces.
  scales_figures: Bool = false,
}

pub fn Cue.note_for(self, host_servings: Servings, servings: Servings) -> Text {
  claim if @scales_figures {
    result.bytes == figure.as_read(@call.note, host_servings, servings)
  }

  claim @scales_figures or result == @call.note

  if @scales_figures { figure.scale_note(@call.note, host_servings, servings) } else { @call.note }
}

// Whether what's published is what the host called. Show.publish claims how much an ADD uses.
pub spec fn Cue.is_right_for(self, ingredients: [Ingredient]) -> Bool {
  match (@call.direction, @action) {
    (:add(name, _), :add(item, _)) | (:leave(name), :leave(item)) =>
      ingredients.get(item) is some(ingredient) and ingredient.name == name
    (:more(name, amount), :more(item, extra)) => ingredients.get(item) is some(ingredient)
      and ingredient.name == name
      and ingredient.amount.unit.dimension == amount.unit.dimension
      and extra == amount.ticks
    (:fetch(called), :fetch(item, published)) =>
      published == called and ingredients.get(item) == called
    (:time(called), :time(published)) => published == called
    (:heat(called), :heat(published)) => published == called
    (:say, :say) => true
    else => false
  }
}
