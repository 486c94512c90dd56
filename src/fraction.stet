// Exact positive numbers, written as a recipe writes them: 2, 0.5, 1/3 or 1-1/2.
part proofs/fraction

pub type Positive = Int where it >= 1

pub data Fraction { top: Positive, bottom: Positive }

// Some or all of something.
pub type Share = Fraction where it.top <= it.bottom

pub const all: Share = Fraction { top: 1, bottom: 1 }

pub fn Fraction.is_one(self) -> Bool { @top == @bottom }

spec data Ratio { top: Int, bottom: Int }

spec fn digits_in(text: [u8]) -> Int? {
  if text.size > 0 and every c in text { '0' <= c <= '9' } {
    value_of_digits(text, 10)
  } else {
    none
  }
}

// The number that a person would read in a text.
spec fn number_in(text: [u8]) -> Ratio? {
  if text.cut('.') is (whole, some(decimals)) {
    scale = Int(10).power(decimals.size)
    return Ratio { top: (try digits_in(whole)) * scale + (try digits_in(decimals)), bottom: scale }
  }

  (before, some(after)) = text.cut('/') else return Ratio { top: try digits_in(text), bottom: 1 }
  bottom = try digits_in(after)
  (whole, some(top)) = before.cut('-') else return Ratio { top: try digits_in(before), bottom }
  Ratio { top: (try digits_in(whole)) * bottom + (try digits_in(top)), bottom }
}

// Whether a text reads as exactly top / bottom.
pub spec fn spells(text: [u8], top: Int, bottom: Int) -> Bool {
  number_in(text) is some(number)
    and number.bottom > 0
    and number.top * bottom == top * number.bottom
}

// Whether a text is a number and then `symbol`, and comes to `amount` if each of those is `size`.
pub spec fn spells_in(text: [u8], symbol: [u8], size: Int, amount: Int) -> Bool {
  text.strip_suffix(symbol) is some(number) and spells(number, amount, size)
}

// Returns top / bottom in its lowest terms.
pub fn Fraction.new(top: Positive, bottom: Positive) -> Fraction {
  claim result.top * bottom == top * result.bottom

  divisor = top.gcd(bottom)
  Fraction { top: top / divisor, bottom: bottom / divisor }
}

const max_digits = 7

type Digits = Int where 0 <= it <= 9_999_999

fn parse_digits(text: Str) -> Digits? {
  claim if result is some(number) { digits_in(text) == number }

  if text.size > max_digits { return none }
  Digits.of(try text.parse_digits(10))
}

pub fn Fraction.parse(text: Str) -> Fraction? {
  claim if result is some(number) { spells(text, number.top, number.bottom) }

  if text.cut('.') is (whole, some(decimals)) {
    top = try parse_digits(decimals)
    return mixed(try parse_digits(whole), top, 10.pow(decimals.size))
  }

  if text.cut('/') is (before, some(bottom)) {
    (whole, top) = if before.cut('-') is (first, some(second)) {
      (first, second)
    } else {
      ("0", before)
    }

    return mixed(try parse_digits(whole), try parse_digits(top), try parse_digits(bottom))
  }

  mixed(try parse_digits(text), 0, 1)
}

fn mixed(whole: Digits, top: Digits, bottom: Int) -> Fraction? {
  claim if result is some(number) {
    bottom > 0 and number.top * bottom == (whole * bottom + top) * number.bottom
  }

  Fraction(try Positive.of(whole * bottom + top), try Positive.of(bottom))
}

pub spec fn Fraction.is_sum_of(self, first: Fraction, top: Int, bottom: Int) -> Bool {
  @top * first.bottom * bottom == (first.top * bottom + top * first.bottom) * @bottom
}

// Returns none if the sum's terms don't fit in an Int.
pub fn Fraction.plus(self, other: Fraction) -> Fraction? {
  claim if result is some(sum) { sum.is_sum_of(self, other.top, other.bottom) }

  bottom = try (@bottom / @bottom.gcd(other.bottom)).checked_mul(other.bottom)
  (first, second) = (try @exactly_of(bottom), try other.exactly_of(bottom))
  sum = Fraction(try first.checked_add(second), bottom)
  proof common_bottom_adds(self, other, first, second, bottom, sum)
  sum
}

// Returns none unless the product is a whole number that fits in an Int.
pub fn Fraction.exactly_of(self, whole: Positive) -> Positive? {
  claim if result is some(product) { product * @bottom == whole * @top }

  product = i128(whole) * @top
  if product % @bottom != 0 { return none }
  Positive.of(try Int.of(product / @bottom))
}

pub spec fn grows_by(before: Share?, top: Int, bottom: Int, after: Share) -> Bool {
  earlier = before else return after.top * bottom == top * after.bottom
  after.is_sum_of(earlier, top, bottom)
}

// Returns how much of `whole` lies between two shares of it, or none unless that's a whole number.
pub fn part_between(whole: Positive, before: Share?, after: Share) -> Int? {
  claim if result is some(part) { grows_by(before, part, whole, after) }

  earlier = before else return try after.exactly_of(whole)
  (from, to) = (i128(whole) * earlier.top, i128(whole) * after.top)

  // Comparing just the remainders keeps the products small enough, however fine the shares are.
  if from % earlier.bottom * after.bottom != to % after.bottom * earlier.bottom { return none }
  Int(to / after.bottom - from / earlier.bottom)
}

pub fn Fraction.mixed_text(self) -> Text {
  claim spells(result, @top, @bottom)

  (whole, top) = (@top / @bottom, @top % @bottom)
  proof mixed_numbers_read_back(whole, top, @bottom)
  if top == 0 {
    "{whole}"
  } else if whole == 0 {
    "{top}/{@bottom}"
  } else {
    "{whole}-{top}/{@bottom}"
  }
}

// This never rounds, so a number such as 1/3 stays a fraction.
pub fn Fraction.decimal_text(self) -> Text {
  claim spells(result, @top, @bottom)

  (whole, top) = (@top / @bottom, @top % @bottom)
  if top == 0 or 10.pow(max_digits) % @bottom != 0 { return @mixed_text() }
  var places = 1
  while top * 10.pow(places) % @bottom != 0 { places += 1 }

  decimals = top * 10.pow(places) / @bottom
  proof decimals_read_back(whole, decimals, places)
  "{whole}.{decimals.zero_pad(places)}"
}
