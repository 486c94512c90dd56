test "a host's malformed or out-of-range argument is refused" {
  line = each(
    "NEW soup 0",
    "NEW soup 1001",
    "NEW soup 99999999999999999999",
    "NEW Soup 4",
    "INGREDIENT flour",
    "INGREDIENT flour 0g",
    "INGREDIENT flour 250 g",
    "INGREDIENT flour 250g 125g=1cup",
    "INGREDIENT flour 250g 1cup=125kg",
    "INGREDIENT flour 250g cut=1/2",
    "INGREDIENT eggs 2 1cup=125g",
    "INGREDIENT onion 1 cut=2/3",
    "OPEN now",
    "ADD flour",
    "ADD 0 of flour",
    "ADD -1/2 of flour",
    "ADD 100 g flour",
  )
  expect parse_host_command(line) fails Refusal { code: :bad, .. }
}

test "a line with a control character or bad UTF-8 isn't a command" {
  byte: u8 = each(0, '\r', 0x1b, 0xff)
  expect parse_host_command(concat(["NEW soup 4", [byte]])) fails Refusal { code: :unknown, .. }
}

test "no line makes a parser panic" (words: List<Text>) {
  _ = parse_greeting(words.join(" ")) catch _ {}
  _ = parse_host_command(words.join(" ")) catch _ {}
}

test "a cook's malformed or out-of-range argument is refused" {
  rest: Text = each(
    "0 us",
    "4 imperial",
    "4 us 100g",
    "4 us 2",
    "4 us scale=1ml",
    "4 us 0cup",
    "4 us 1l 0.01ml",
    "4 us{" 1cup".repeat(25)}",
  )
  expect parse_greeting("JOIN soup {rest}") fails Refusal { code: :bad, .. }
}

test "a bare kitchen and a well-stocked one can both join" {
  tools = each("", "1l 1cup 1/3cup 1ml 1/16tsp scale=0.01g scale=1/8oz", "1cup 1/3tsp 1/64tsp")
  expect parse_greeting("JOIN soup 4 us {tools}") is :join(_, _)
}
