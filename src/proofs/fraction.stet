// Why the numbers that fraction.stet writes read back as they were, and why its sums are exact.
part of fraction

proof fn digits_read_back(number: Int, width: Int) {
  require 0 <= number <= Int.max_value()
  claim digits_in(signed_decimal(number)) == number
  claim digits_in(zero_padded(number, width)) == number
}

proof fn mixed_numbers_read_back(whole: Int, top: Int, bottom: Int) {
  require 0 <= whole <= Int.max_value(), 0 <= top < bottom <= Int.max_value()
  claim number_in("{whole}") == Ratio { top: whole, bottom: 1 }
  claim number_in("{top}/{bottom}") == Ratio { top, bottom }
  claim number_in("{whole}-{top}/{bottom}") == Ratio { top: whole * bottom + top, bottom }

  digits_read_back(whole, 0)
  digits_read_back(top, 0)
  digits_read_back(bottom, 0)
  cut_join("{top}", '/', "{bottom}")
  cut_join("{whole}-{top}", '/', "{bottom}")
  cut_join("{whole}", '-', "{top}")
}

proof fn decimals_fit(number: Int, places: Int) {
  require places >= 1, 0 <= number < Int(10).power(places)
  claim signed_decimal(number).size <= places

  if number >= 10 { decimals_fit(number / 10, places - 1) }
}

proof fn decimals_read_back(whole: Int, decimals: Int, places: Int) {
  require 0 <= whole <= Int.max_value(), 0 <= decimals <= Int.max_value()
  require places >= 1, decimals < Int(10).power(places)
  claim number_in(signed_decimal(whole) + "." + zero_padded(decimals, places))
    == Ratio { top: whole * Int(10).power(places) + decimals, bottom: Int(10).power(places) }

  digits_read_back(decimals, places)
  decimals_fit(decimals, places)
}

proof fn common_bottom_adds(
  a: Fraction,
  b: Fraction,
  first: Int,
  second: Int,
  bottom: Int,
  sum: Fraction,
) {
  require bottom >= 1, first * a.bottom == bottom * a.top, second * b.bottom == bottom * b.top
  require sum.top * bottom == (first + second) * sum.bottom
  claim sum.is_sum_of(a, b.top, b.bottom)
}
