fn read_quantity(text: Str) -> Quantity { Quantity.parse(text) else panic("not a quantity") }

test "units agree with each other" {
  (left, right) = each(
    ("1cup", "16tbsp"),
    ("1/3cup", "16tsp"),
    ("1cup", "8floz"),
    ("1tbsp", "15ml"),
    ("1/8tsp", "2pinch"),
    ("0.25l", "250ml"),
    ("1lb", "16oz"),
    ("100oz", "2.835kg"),
  )
  expect read_quantity(left).ticks == read_quantity(right).ticks
  expect read_quantity(left).unit.dimension == read_quantity(right).unit.dimension
}

test "an unknown unit, or an amount that's too large or can't be held exactly, isn't read" {
  expect Quantity.parse(each("g", "2cups", "2é", "0g", "1001kg", "1/7g", "0.0001g")) is none
}

expect read_quantity("1/2cup").text_of(1) == "1/2cup"
expect read_quantity("1/2g").text_of(5) == "2.5g"
expect read_quantity("1/8oz").text_of(10) == "1-1/4oz"
expect read_quantity("0.1oz").text_of(15) == "1.5oz"
expect read_quantity("1/4").text_of(6) == "1-1/2"
