// Exact positive numbers, written as a recipe writes them: 2, 0.5, 1/3 or 1-1/2.

pub type Positive = Int where it >= 1

pub data Fraction { top: Positive, bottom: Positive }

// Some or all of something.
pub type Share = Fraction where it.top <= it.bottom

pub const all: Share = Fraction { top: 1, bottom: 1 }

pub fn Fraction.is_one(self) -> Bool { @top == @bottom }

// Returns top / bottom in its lowest terms.
pub fn Fraction.new(top: Positive, bottom: Positive) -> Fraction {
  divisor = top.gcd(bottom)
  Fraction { top: top / divisor, bottom: bottom / divisor }
}

const max_digits = 7

type Digits = Int where 0 <= it <= 9_999_999

fn parse_digits(text: Str) -> Digits? {
  if text.size > max_digits { return none }
  Digits.of(try text.parse_digits(10))
}

pub fn Fraction.parse(text: Str) -> Fraction? {
  if text.cut('.') is (whole, some(decimals)) {
    top = try parse_digits(decimals)
    return mixed(try parse_digits(whole), top, 10.pow(decimals.size))
  }

  if text.cut('/') is (before, some(bottom)) {
    (whole, top) = if before.cut('-') is (first, some(second)) {
      (first, second)
    } else {
      ("0", before)
    }

    return mixed(try parse_digits(whole), try parse_digits(top), try parse_digits(bottom))
  }

  mixed(try parse_digits(text), 0, 1)
}

fn mixed(whole: Digits, top: Digits, bottom: Int) -> Fraction? {
  Fraction(try Positive.of(whole * bottom + top), try Positive.of(bottom))
}

// Returns none if the sum's terms don't fit in an Int.
pub fn Fraction.plus(self, other: Fraction) -> Fraction? {
  bottom = try (@bottom / @bottom.gcd(other.bottom)).checked_mul(other.bottom)
  top = try (try @exactly_of(bottom)).checked_add(try other.exactly_of(bottom))
  Fraction(top, bottom)
}

// Returns none unless the product is a whole number that fits in an Int.
pub fn Fraction.exactly_of(self, whole: Positive) -> Positive? {
  product = i128(whole) * @top
  if product % @bottom != 0 { return none }
  Positive.of(try Int.of(product / @bottom))
}

pub fn Fraction.mixed_text(self) -> Text {
  (whole, top) = (@top / @bottom, @top % @bottom)
  if top == 0 {
    "{whole}"
  } else if whole == 0 {
    "{top}/{@bottom}"
  } else {
    "{whole}-{top}/{@bottom}"
  }
}

// This never rounds, so a number such as 1/3 stays a fraction.
pub fn Fraction.decimal_text(self) -> Text {
  scale = 10.pow(max_digits)
  if @top % @bottom == 0 or scale % @bottom != 0 { return @mixed_text() }
  decimals = @top % @bottom * (scale / @bottom)
  "{@top / @bottom}.{decimals.zero_pad(max_digits)}".without_trailing_zeros()
}
