test "a host's malformed or out-of-range argument is refused" {
  line = each(
    "NEW soup 0",
    "NEW soup 1001",
    "NEW soup 99999999999999999999",
    "NEW Soup 4",
    "INGREDIENT flour",
    "INGREDIENT flour 0g",
    "INGREDIENT flour 250 g",
    "INGREDIENT flour 250g 125g=1cup",
    "INGREDIENT flour 250g 1cup=125kg",
    "INGREDIENT flour 250g cut=1/2",
    "INGREDIENT eggs 2 1cup=125g",
    "INGREDIENT onion 1 cut=2/3",
    "OPEN now",
  )
  expect parse_host_command(line) fails Refusal { code: :bad, .. }
}

test "a line with a control character or bad UTF-8 isn't a command" {
  byte: u8 = each(0, '\r', 0x1b, 0xff)
  expect parse_host_command(concat(["NEW soup 4", [byte]])) fails Refusal { code: :unknown, .. }
}

test "no line makes a parser panic" (words: List<Text>) {
  _ = parse_greeting(words.join(" ")) catch _ {}
  _ = parse_host_command(words.join(" ")) catch _ {}
}
