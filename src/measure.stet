// The ways to measure, and portions made of them.
import ./fraction { Fraction, Positive }
import ./quantity { Dimension, Quantity, Ticks }

pub type Kind =
  | scoop              // A cup, spoon or jug, filled level.
  | fill(full: Ticks)  // A scoop that holds `full`, partly filled. Its size is that part.
  | scale              // Its size is the smallest step that it shows.
  | piece              // A whole thing, or the smallest part that it's cut into.
  | eye                // A guess, for when no tool comes close.

pub data Measure { kind: Kind, size: Quantity } where suits(kind, size.unit.dimension)

table suits(kind: Kind, dimension: Dimension) -> Bool {
  :scoop   | :volume            => true
  :fill(_) | :volume            => true
  :scale   | :weight            => true
  :piece   | :count             => true
  :eye     | :volume or :weight => true
  _        | _                  => false
}

// Whether this is a quarter, a half or three quarters of a scoop.
pub spec fn Measure.is_fill_of(self, scoop: Measure) -> Bool {
  full = scoop.size.ticks
  scoop.kind is :scoop
    and @kind == :fill(full)
    and @size.unit == scoop.size.unit
    and (4 * @size.ticks == full or 2 * @size.ticks == full or 4 * @size.ticks == 3 * full)
}

// Whether a cook with these tools has this measure, by using one of them full or partly filled.
pub spec fn Measure.is_among(self, tools: [Measure]) -> Bool {
  tools.has(self) or any tool in tools { @is_fill_of(tool) }
}

// Returns the scoops, and then the ways to partly fill them. The fuller come first, since a portion
// takes the earlier of two measures that serve equally well.
pub fn with_fills(scoops: [Measure]) -> List<Measure> {
  proved require every scoop in scoops { scoop.kind is :scoop }
  claim result.first() == scoops.first()
  claim every measure in result { measure.is_among(scoops) }

  copy scoops + fills(scoops, 3) + fills(scoops, 2) + fills(scoops, 1)
}

// Like any amount, a fill has to be a whole number of ticks.
fn fills(scoops: [Measure], quarters: Positive) -> List<Measure> {
  scoops.filter_map(scoop => Measure {
    kind: :fill(scoop.size.ticks),
    size: Quantity { ..scoop.size, ticks: try Fraction(quarters, 4).exactly_of(scoop.size.ticks) },
  })
}

// The size that a cook knows the tool by.
fn Measure.full_size(self) -> Quantity {
  if @kind is :fill(full) { Quantity { ..@size, ticks: full } } else { @size }
}

// A portion is a list of these, as in 2 x 1cup + 1 x 1/4cup.
pub data Part { measure: Measure, count: Positive }

pub spec fn amount(portion: [Part]) -> Int {
  portion.sum(part => part.count * part.measure.size.ticks)
}

pub spec fn uses_only(portion: [Part], measures: [Measure]) -> Bool {
  every part in portion { measures.has(part.measure) }
}

pub fn ticks_in(portion: [Part]) -> Int {
  claim result == amount(portion) and result >= 0

  portion.sum(part => part.count * part.measure.size.ticks)
}

pub fn portion_text(portion: [Part]) -> Text {
  if portion.is_empty() { return "nothing" }

  // The largest tool comes first, and a fill straight after the full scoops of its size.
  in_order = portion.sorted_by(part => (-part.measure.full_size().ticks, -part.measure.size.ticks))
  in_order.map(part => part.text()).join(" + ")
}

// Whether a cook who followed these words would use this measure, and get this part's amount.
spec fn Part.is_written_as(self, text: [u8]) -> Bool {
  (unit, step) = (@measure.size.unit, @measure.size.ticks)
  match @measure.kind {
    :scoop => text.strip_prefix("{@count} x ") is some(scoop) and unit.spells(scoop, step)
    :fill(full) => any end in 0..=text.size { @is_fill_written_as(full, text[..end], text[end..]) }
    :scale =>
      text.strip_suffix(" on the scale") is some(weight) and unit.spells(weight, @count * step)
    :piece => unit.spells(text, @count * step)
    :eye => text.strip_suffix(" by eye") is some(guess) and unit.spells(guess, @count * step)
  }
}

spec fn Part.is_fill_written_as(self, full: Int, number: [u8], rest: [u8]) -> Bool {
  fraction.spells(number, @count * @measure.size.ticks, full)
    and rest.strip_prefix(" x ") is some(scoop)
    and @measure.size.unit.spells(scoop, full)
}

fn Part.text(self) -> Text {
  claim @is_written_as(result)

  size = @measure.size
  match @measure.kind {
    :scoop => "{@count} x {size.text_of(1)}"
    :fill(full) => {
      number = Fraction(@count * size.ticks, full).mixed_text()
      rest = " x {@measure.full_size().text_of(1)}"
      text = "{number}{rest}"
      prove text.bytes[..number.size] == number.bytes and text.bytes[number.size..] == rest.bytes
      text
    }
    :scale => "{size.text_of(@count)} on the scale"
    :piece => size.text_of(@count)
    :eye => "{size.text_of(@count)} by eye"
  }
}
