import ./samples { quantity_of }

test "units agree with each other" {
  (left, right) = each(
    ("1cup", "16tbsp"),
    ("1/3cup", "16tsp"),
    ("1cup", "8floz"),
    ("1tbsp", "15ml"),
    ("1/8tsp", "2pinch"),
    ("0.25l", "250ml"),
    ("1lb", "16oz"),
    ("100oz", "2.835kg"),
  )
  expect quantity_of(left).ticks == quantity_of(right).ticks
  expect quantity_of(left).unit.dimension == quantity_of(right).unit.dimension
}

test "an unknown unit, or an amount that's too large or can't be held exactly, isn't read" {
  expect Quantity.parse(each("g", "2cups", "2é", "0g", "1001kg", "1/7g", "0.0001g")) is none
}

expect quantity_of("1/2cup").text_of(1) == "1/2cup"
expect quantity_of("1/2g").text_of(5) == "2.5g"
expect quantity_of("1/8oz").text_of(10) == "1-1/4oz"
expect quantity_of("0.1oz").text_of(15) == "1.5oz"
expect quantity_of("1/4").text_of(6) == "1-1/2"
