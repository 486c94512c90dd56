test "a host's malformed or out-of-range argument is refused" {
  line = each(
    "NEW soup 0",
    "NEW soup 1001",
    "NEW soup 99999999999999999999",
    "NEW Soup 4",
    "INGREDIENT flour",
    "INGREDIENT flour 0g",
    "INGREDIENT flour 250 g",
    "INGREDIENT flour 250g 125g=1cup",
    "INGREDIENT flour 250g 1cup=125kg",
    "INGREDIENT flour 250g cut=1/2",
    "INGREDIENT eggs 2 1cup=125g",
    "INGREDIENT onion 1 cut=2/3",
    "OPEN now",
    "ADD flour",
    "ADD 0 of flour",
    "ADD -1/2 of flour",
    "ADD 100 g flour",
    "MORE flour",
    "MORE 0g flour",
    "MORE all of flour",
    "MORE 0.5 of eggs",
    "MORE 2/2 of eggs",
    "LEAVE",
    "LEAVE Flour",
    "LEAVE 100g flour",
    "FETCH flour",
    "FETCH flour 0g",
    "FETCH flour 250g cut=1/2",
    "FETCH eggs 2 1cup=125g",
    "FETCH flour 250g 1cup=125g sifted",
  )
  expect parse_host_command(line) fails Refusal { code: :bad, .. }
}

test "a line with bad UTF-8 isn't a command" {
  expect parse_host_command(concat(["NEW soup 4", [u8(0xff)]])) fails Refusal { code: :unknown, .. }
}

// A line for each command, cut where its note begins.
const commands: [(Str, Str)] = [
  ("NEW soup 4", ""),
  ("RESUME soup", ""),
  ("DELETE soup", ""),
  ("INGREDIENT flour 250g 1cup=125g", ""),
  ("INGREDIENT onion 1 cut=1/2", ""),
  ("OPEN", ""),
  ("END", ""),
  ("ADD 1/2 of flour | ", "sift it"),
  ("MORE 30g flour | ", "it's sticky"),
  ("LEAVE water | ", "wet enough"),
  ("FETCH sugar 100g 1cup=200g | ", "I forgot"),
  ("TIME 90s | ", "each side"),
  ("HEAT 190C | ", "the pan"),
  ("SAY ", "well done"),
  ("CUE 3 SAY ", "well done"),
]

const control_characters: List<Char> = List
  .filled_by(0x2100, code => Char.of(u32(code)))
  .filter_map(c => c)
  .filter(c => c.is_unsafe_to_print())

test "a control character anywhere after a command is bad, but for a direction mark in a note" {
  (head, note) = each(commands)
  (line, command) = ("{head}{note}", head.cut(' ').0)
  for c in control_characters {
    for at in command.size..=line.size {
      sent = "{line[..at]}{c}{line[at..]}"
      expect chooses_a_show(sent) == (command is "NEW" | "RESUME")
      if Int(c) is 0x200e | 0x200f and not note.is_empty() and at >= head.size {
        expect parse_host_command(sent) is :change(:publish(call, _))
          and call.note == sent[head.size..]
      } else {
        expect parse_host_command(sent) fails Refusal { code: :bad, .. }
      }
    }
  }
}

test "a control character in any other line still makes it unknown" {
  for c in control_characters {
    for line in ["HELLO a{c}b", "{c}SAY hi", "SA{c}Y hi", "SAYS{c}", "HOST token{c}"] {
      expect parse_host_command(line) fails Refusal { code: :unknown, .. }
    }

    for line in ["HOST token{c}", "JOIN soup{c}4 us", "SAY a{c}b"] {
      expect parse_greeting(line) fails Refusal { code: :unknown, .. }
    }
  }
}

test "no line makes a parser panic" (words: List<Text>) {
  _ = parse_greeting(words.join(" ")) catch _ {}
  _ = parse_host_command(words.join(" ")) catch _ {}
}

test "a cook's malformed or out-of-range argument is refused" {
  rest: Text = each(
    "0 us",
    "4 imperial",
    "4 us 100g",
    "4 us 2",
    "4 us scale=1ml",
    "4 us 0cup",
    "4 us 1l 0.01ml",
    "4 us{" 1cup".repeat(25)}",
  )
  expect parse_greeting("JOIN soup {rest}") fails Refusal { code: :bad, .. }
}

test "a bare kitchen and a well-stocked one can both join" {
  tools = each("", "1l 1cup 1/3cup 1ml 1/16tsp scale=0.01g scale=1/8oz", "1cup 1/3tsp 1/64tsp")
  expect parse_greeting("JOIN soup 4 us {tools}") is :join(_, _)
}
