// Volumes, weights and counts. Each is a whole number of ticks, so that sums are exact.
import ./fraction { Fraction }

// The ticks in a milliliter, a gram or a piece. With this many, 1/64 tsp, 0.01 oz and a third of an
// onion are all whole numbers.
pub const tick_rate = 24_000

// A cubic meter, a metric ton or a million pieces.
pub const max_ticks = 1_000_000 * tick_rate

pub type Ticks = Int where 1 <= it <= max_ticks

pub type Dimension = volume | weight | count
pub type System = metric | us

// The sizes are those of food labels: a 5 ml teaspoon, a 240 ml cup and a 28.35 g ounce. A unit
// with no system is at home in both.
pub table Unit | symbol: Str | dimension: Dimension | system: System? | ticks: Ticks {
  ml           | "ml"        | :volume              | :metric         | tick_rate
  l            | "l"         | :volume              | :metric         | 1_000 * tick_rate
  pinch        | "pinch"     | :volume              | none            | 5 * tick_rate / 16
  tsp          | "tsp"       | :volume              | none            | 5 * tick_rate
  tbsp         | "tbsp"      | :volume              | none            | 15 * tick_rate
  floz         | "floz"      | :volume              | :us             | 30 * tick_rate
  cup          | "cup"       | :volume              | :us             | 240 * tick_rate
  g            | "g"         | :weight              | :metric         | tick_rate
  kg           | "kg"        | :weight              | :metric         | 1_000 * tick_rate
  oz           | "oz"        | :weight              | :us             | 2_835 * tick_rate / 100
  lb           | "lb"        | :weight              | :us             | 16 * 2_835 * tick_rate / 100
  piece        | ""          | :count               | none            | tick_rate
}

// An amount, and the unit that its owner calls it by.
pub data Quantity { ticks: Ticks, unit: Unit }

// Whether a person would read a text as exactly this many ticks, called by this unit.
pub spec fn Unit.spells(self, text: [u8], ticks: Int) -> Bool {
  fraction.spells_in(text, @symbol, @ticks, ticks)
}

// Reads a number and its unit, such as 250g or 1/2cup. A number alone is a count.
pub fn Quantity.parse(text: Str) -> Quantity? {
  claim if result is some(quantity) { quantity.unit.spells(text, quantity.ticks) }
  claim if result is some(quantity) and quantity.unit is :piece { Fraction.parse(text) is not none }

  (number, symbol) = split_off_symbol(text)
  unit = try Unit.all.first_where(unit => unit.symbol == symbol)
  ticks = try (try Fraction.parse(number)).exactly_of(unit.ticks)
  Quantity { ticks: try Ticks.of(ticks), unit }
}

const number_characters = ascii_set("0123456789./-")

pub fn split_off_symbol(text: Str) -> (Str, Str) {
  claim text.strip_suffix(result.1) == result.0

  end = text.skip(0, number_characters)
  (text[..end], text[end..])
}

// Writes `count` times this quantity, exactly. Metric amounts and those that go up in tenths are
// decimals, and the rest are fractions.
pub fn Quantity.text_of(self, count: fraction.Positive) -> Text {
  claim @unit.spells(result, count * @ticks)

  number = Fraction(@ticks * count, @unit.ticks)
  is_decimal = @unit.system == :metric or Fraction(@ticks, @unit.ticks).bottom % 5 == 0
  "{if is_decimal { number.decimal_text() } else { number.mixed_text() }}{@unit.symbol}"
}
