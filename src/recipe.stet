// What the host is making, in the host's own amounts.

pub const max_servings = 1_000
pub const max_name_size = 40

pub type Servings = Int where 1 <= it <= max_servings

// The name of a show or an ingredient.
pub type Name = Text where is_name(it)

fn is_name(text: Str) -> Bool {
  1 <= text.size <= max_name_size and text.bytes.all(c => c is 'a'..='z' | '0'..='9' | '-')
}

pub data Recipe { servings: Servings }
