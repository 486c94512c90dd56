// Cooking times and temperatures. They aren't quantities, so nothing that scales one can take them.
import ./fraction { Fraction, spells_in }
import ./quantity { System }

const max_seconds = 365 * 24 * 3_600

pub data Time { seconds: Int } where 1 <= seconds <= max_seconds

table TimeUnit | seconds: fraction.Positive {
  h            | 3_600
  min          | 60
  s            | 1
}

// Whether a person would read a text as exactly this time.
pub spec fn Time.is_written_as(self, text: [u8]) -> Bool {
  spells_in(text, "h", 60 * 60, @seconds)
    or spells_in(text, "min", 60, @seconds)
    or spells_in(text, "s", 1, @seconds)
}

// Reads a time such as 90s, 25min or 1-1/2h.
pub fn Time.parse(text: Str) -> Time? {
  claim if result is some(time) { time.is_written_as(text) }

  (number, symbol) = quantity.split_off_symbol(text)
  unit = try TimeUnit.from_name(symbol)
  seconds = try (try Fraction.parse(number)).exactly_of(unit.seconds)
  if seconds <= max_seconds { Time { seconds } } else { none }
}

// Uses the largest unit that gives a whole number.
pub fn Time.text(self) -> Text {
  claim @is_written_as(result)

  unit = TimeUnit.all.first_where(unit => @seconds % unit.seconds == 0)
    else panic("a time is whole seconds")
  "{Fraction(@seconds, unit.seconds).mixed_text()}{unit.name}"
}

// The degrees are Celsius in the metric system, and Fahrenheit in the US one.
pub data Temperature { degrees: Int, system: System }

table symbol(system: System) -> Str {
  :metric => "C"
  :us     => "F"
}

pub spec fn Temperature.is_written_as(self, text: [u8]) -> Bool {
  text.strip_suffix(if @system is :metric { "C" } else { "F" }) is some(number)
    and parsed_int(number) == @degrees
}

// Reads whole degrees, such as 180C or -4F. The range has room for liquid nitrogen and pizza ovens.
pub fn Temperature.parse(text: Str) -> Temperature? {
  claim if result is some(temperature) { temperature.is_written_as(text) }

  (number, letter) = quantity.split_off_symbol(text)
  system = try System.all.first_where(system => symbol(system) == letter)
  degrees = try number.to_int()
  coldest = if system is :metric { -273 } else { -459 }
  if coldest <= degrees <= 2_000 { Temperature { degrees, system } } else { none }
}

pub fn Temperature.text(self) -> Text {
  claim @is_written_as(result)

  "{@degrees}{symbol(@system)}"
}

// Both scales fall on whole numbers of this one, whose unit is a ninth of a degree Celsius.
spec fn Temperature.above_freezing(self) -> Int {
  if @system is :metric { 9 * @degrees } else { 5 * (@degrees - 32) }
}

// Whether this is the same heat as `other`, to within half of one of its own degrees.
pub spec fn Temperature.is_rounded_from(self, other: Temperature) -> Bool {
  2 * (@above_freezing() - other.above_freezing()).abs() <= if @system is :metric { 9 } else { 5 }
}

pub fn Temperature.in_system(self, system: System) -> Temperature {
  claim result.system == system and result.is_rounded_from(self)

  degrees = match (@system, system) {
    (:metric, :us) => (9 * @degrees + 2).floor_div(5) + 32
    (:us, :metric) => (5 * (@degrees - 32) + 4).floor_div(9)
    (:metric, :metric) | (:us, :us) => @degrees
  }

  Temperature { degrees, system }
}
