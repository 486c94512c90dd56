import ./fraction { Fraction }
import ./samples { ingredient_of, quantity_of }

test "a share that isn't a whole number of ticks is scaled exactly" {
  revision = Revision { kept: Fraction(1, 7), host_extra: quantity_of("125g").ticks }
  expect ingredient_of("flour 125g 1cup=125g").scaled(:volume, 4, 7, revision)
    == quantity_of("2cup").ticks
}

test "the largest total is scaled, after the finest share" {
  kept = Fraction(Int.max_value() - 1, Int.max_value())
  revision = Revision { kept, host_extra: quantity_of("1kg").ticks }
  expect ingredient_of("foam 999kg 1000l=10kg").scaled(:volume, 1, 1_000, revision)
    == 100_000 * quantity.max_ticks
}
