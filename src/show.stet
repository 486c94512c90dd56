// One cook-along, and the rules for changing it.
import server/store
import ./recipe { Name, Recipe, Servings }

pub type Show { pub readonly name: Name, pub readonly host: Text, pub readonly recipe: Recipe }

pub Show is store.Row

pub fn Show.new(name: Name, host: Str, servings: Servings) -> Show {
  Show { name, host, recipe: Recipe { servings } }
}
