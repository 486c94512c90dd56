// Reads the broker's lines as a cook would. It shares no units or arithmetic with the broker.

// Amounts are read as whole numbers of this many to a milliliter, a gram or a piece.
pub const one = 48_000_000

table size_of_unit(symbol: Str) -> Int {
  "" or "ml" or "g" => one
  "l" or "kg"       => one * 1_000
  "pinch"           => one * 5 / 16
  "tsp"             => one * 5
  "tbsp"            => one * 15
  "floz"            => one * 30
  "cup"             => one * 240
  "oz"              => one * 2_835 / 100
  "lb"              => one * 45_360 / 100
  else              => panic("an unknown unit")
}

fn number(digits: Str) -> Int { digits.parse_digits(10) else panic("not a number") }

pub fn symbol_of(word: Str) -> Str {
  word[(word.bytes.find_where(byte => byte.is_letter()) else word.size)..]
}

pub fn size_of(word: Str) -> Int {
  symbol = symbol_of(word)
  times(word.trim_suffix(symbol), size_of_unit(symbol))
}

pub fn seconds_in(word: Str) -> Int {
  symbol = symbol_of(word)
  seconds = match symbol {
    "h" => 3_600
    "min" => 60
    "s" => 1
    else => panic("an unknown unit of time")
  }

  times(word.trim_suffix(symbol), seconds)
}

fn times(text: Str, unit: Int) -> Int {
  if text.cut('-') is (whole, some(part)) { return times(whole, unit) + times(part, unit) }
  if text.cut('/') is (top, some(bottom)) { return unit * number(top) / number(bottom) }
  if text.cut('.') is (whole, some(decimals)) {
    return times("{whole}-{decimals}/{10.pow(decimals.size)}", unit)
  }

  unit * number(text)
}

// Returns the ingredient and the amount in a line, and checks that it names only these tools.
pub fn read_line(line: Str, tools: [Text]) -> (Text, Int) {
  (head, some(portion)) = line.cut_text(": ") else panic("no amount")
  name = head.words().last() else panic("no ingredient")
  (name, read_parts(portion, tools))
}

// Reads the end of a MORE or a LEAVE, which is an amount and then a total.
pub fn read_change(text: Str, tools: [Text]) -> (Int, Int) {
  (portion, some(total)) = text.cut_text(", total ") else panic("no total")
  (read_portion(portion, tools), read_portion(total, tools))
}

pub fn read_parts(portion: Str, tools: [Text]) -> Int {
  portion.split_text(" + ").map(part => read_part(part, tools)).sum()
}

// Also checks that no tool is named twice, but for once full and once partly filled.
pub fn read_portion(portion: Str, tools: [Text]) -> Int {
  var named = Set<(Text, Bool)>()
  for part in portion.split_text(" + ") {
    (count, scoop) = part.cut_text(" x ")
    is_new = named.add(("{scoop else ""}", scoop is not none and count.has('/')))
    expect is_new
  }

  read_parts(portion, tools)
}

fn read_part(part: Str, tools: [Text]) -> Int {
  match part.words().list() {
    ["nothing"] => 0
    [pieces] => times(pieces, one)
    [count, "x", scoop] => {
      expect tools.any(tool => tool == scoop)
      if count is "1/4" | "1/2" | "3/4" {
        times(count, size_of(scoop))
      } else {
        number(count) * size_of(scoop)
      }
    }
    [weight, "on", "the", "scale"] => {
      expect tools.any(
        tool => tool.strip_prefix("scale=") is some(step)
          and symbol_of(step) == symbol_of(weight)
          and size_of(weight) % size_of(step) == 0
      )
      size_of(weight)
    }
    [guess, "by", "eye"] => {
      expect not ["cup", "tbsp", "tsp"].any(tool => guess.ends_with(tool))
      size_of(guess)
    }
    else => panic("a cook couldn't follow that")
  }
}
