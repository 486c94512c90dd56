expect Fraction.parse("2") == Fraction(2, 1)
expect Fraction.parse("0.05") == Fraction(1, 20)
expect Fraction.parse("2/6") == Fraction(1, 3)
expect Fraction.parse("1-1/2") == Fraction(3, 2)

test "only a positive number is read" {
  text =
    each("", "0", "0.0", "1/0", "1-1/0", "-1", "-1/2", "+1", ".5", "1.", "1-2", "1/2/3", "12345678")
  expect Fraction.parse(text) is none
}

expect Fraction(1, 3).plus(Fraction(1, 6)) == Fraction(1, 2)
expect Fraction(1, 1 << 40).plus(Fraction(1, (1 << 40) + 1)) is none

expect Fraction(7, 4).mixed_text() == "1-3/4"
expect Fraction(21, 20).decimal_text() == "1.05"
expect Fraction(4, 3).decimal_text() == "1-1/3"

type Term = Int where 1 <= it <= 9_999_999

test "what's written reads back exactly" (top: Term, bottom: Term) {
  number = Fraction(top, bottom)
  expect Fraction.parse(number.mixed_text()) == number
  expect Fraction.parse(number.decimal_text()) == number
}
