// The ways to measure, and portions made of them.
import ./fraction { Positive }
import ./quantity { Dimension, Quantity }

pub type Kind =
  | scoop  // A cup, spoon or jug, filled level.
  | scale  // Its size is the smallest step that it shows.
  | piece  // A whole thing, or the smallest part that it's cut into.
  | eye    // A guess, for when no tool comes close.

pub data Measure { kind: Kind, size: Quantity } where suits(kind, size.unit.dimension)

table suits(kind: Kind, dimension: Dimension) -> Bool {
  :scoop | :volume            => true
  :scale | :weight            => true
  :piece | :count             => true
  :eye   | :volume or :weight => true
  _      | _                  => false
}

// A portion is a list of these, as in 2 x 1cup + 1 x 1/4cup.
pub data Part { measure: Measure, count: Positive }

pub spec fn amount(portion: [Part]) -> Int {
  portion.sum(part => part.count * part.measure.size.ticks)
}

pub spec fn uses_only(portion: [Part], measures: [Measure]) -> Bool {
  every part in portion { measures.has(part.measure) }
}

pub fn ticks_in(portion: [Part]) -> Int {
  claim result == amount(portion) and result >= 0

  portion.sum(part => part.count * part.measure.size.ticks)
}

pub fn portion_text(portion: [Part]) -> Text {
  if portion.is_empty() { "nothing" } else { portion.map(part => part.text()).join(" + ") }
}

// Whether a cook who followed these words would use this measure, and get this part's amount.
spec fn Part.is_written_as(self, text: [u8]) -> Bool {
  (unit, step) = (@measure.size.unit, @measure.size.ticks)
  match @measure.kind {
    :scoop => text.strip_prefix("{@count} x ") is some(scoop) and unit.spells(scoop, step)
    :scale =>
      text.strip_suffix(" on the scale") is some(weight) and unit.spells(weight, @count * step)
    :piece => unit.spells(text, @count * step)
    :eye => text.strip_suffix(" by eye") is some(guess) and unit.spells(guess, @count * step)
  }
}

fn Part.text(self) -> Text {
  claim @is_written_as(result)

  size = @measure.size
  match @measure.kind {
    :scoop => "{@count} x {size.text_of(1)}"
    :scale => "{size.text_of(@count)} on the scale"
    :piece => size.text_of(@count)
    :eye => "{size.text_of(@count)} by eye"
  }
}
