// The figures that a host puts in braces, as in `shape into {12} rolls`.
import ./cooking { Temperature, Time }
import ./fraction { Fraction, Positive }
import ./quantity { Quantity }
import ./recipe { Servings }

// Returns a note as a cook reads it, with each figure scaled and its braces dropped.
pub fn scale_note(note: Str, host_servings: Servings, servings: Servings) -> Text {
  var told = "", unread = note
  while unread.cut('{') is (words, some(after)) {
    told.add(words)
    if after.cut('}') is (inside, some(rest))
        and scale(inside, host_servings, servings) is some(figure) {
      told.add(figure)
      unread = rest
    } else {
      // A figure may still begin before the next closing brace, as in {{12}}.
      told.add("\{")
      unread = after
    }
  }

  told + unread
}

// Returns what a cook reads for the text between two braces, or none if that isn't a figure.
fn scale(text: Str, host_servings: Servings, servings: Servings) -> Text? {
  if Quantity.parse(text) is some(amount) {
    if amount.unit is :piece and amount.ticks % amount.unit.ticks != 0 { return none }
    if servings == host_servings { return text }
    return "{scaled_number(amount, host_servings, servings).decimal_text()}{amount.unit.symbol}"
  }

  // These are figures too, but half as many rolls need the same oven for just as long.
  if Time.parse(text) is not none or Temperature.parse(text) is not none { text } else { none }
}

// Returns how many of the host's unit a cook has, to the nearest whole number or hundredth.
fn scaled_number(amount: Quantity, host_servings: Servings, servings: Servings) -> Fraction {
  (top, bottom) = (amount.ticks * servings, amount.unit.ticks * host_servings)
  steps_in_one: Positive = if amount.unit is :piece or top >= 10 * bottom { 1 } else { 100 }
  nearest = (2 * top * steps_in_one + bottom) / (2 * bottom)
  Fraction(max(nearest, 1), steps_in_one)
}
