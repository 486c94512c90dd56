// Parses the lines that clients send. Every range is checked here, where the value comes in.
part meanings

import ./chart
import ./cooking { Temperature, Time }
import ./cue { Call, Direction, Dose }
import ./fraction { Fraction }
import ./kitchen { Kitchen }
import ./measure { Measure }
import ./quantity { Quantity, System }
import ./recipe { Density, Ingredient, Name, Servings }
import ./refusal { Refusal }
import ./state { Change }

pub const max_line_size = 1_024
const max_tools = 24

// A connection's first line, which says what kind of client it is.
pub type Greeting = host(token: Text) | join(show: Name, kitchen: Kitchen)

pub type HostCommand =
  | new(name: Name, servings: Servings)
  | resume(name: Name)
  | delete(name: Name)
  | change(Change)

pub fn parse_greeting(line: [u8]) -> Greeting {
  claim if succeeds { words_of(line) returns words and is_greeting(words, result) }

  words = words_of(line)
  if has_controls(line.utf8_lossy()) { fail Refusal(:unknown, no_controls) }
  match words {
    ["HOST", token] => :host(token)
    ["JOIN", show, servings, units, ..] =>
      :join(parse_name(show), parse_kitchen(servings, units, words[4..]))
    else => fail Refusal(:unknown, "begin with HOST token, or JOIN show servings units tools")
  }
}

pub fn parse_host_command(line: [u8]) -> HostCommand {
  claim if succeeds { words_of(line) returns words and is_command(words, result) }

  words = words_of(line)
  check_controls(line.utf8_lossy())
  match words {
    ["NEW", name, servings] => :new(parse_name(name), parse_servings(servings))
    ["RESUME", name] => :resume(parse_name(name))
    ["DELETE", name] => :delete(parse_name(name))
    ["INGREDIENT", ..] => :change(:add_ingredient(parse_ingredient(words)))
    ["OPEN"] => :change(:open)
    ["END"] => :change(:end)
    ["CUE", number, "ADD" | "MORE" | "LEAVE" | "FETCH" | "TIME" | "HEAT" | "SAY", ..] =>
      :change(:publish(parse_call(words[2..]), parse_cue_number(number)))
    else => :change(:publish(parse_call(words), none))
  }
}

// A cue may end with a bar and a note, as in `ADD 1/2 of flour | sift it in`.
fn parse_call(words: [Str]) -> Call {
  claim if succeeds { is_call(words, result) }

  if words is ["SAY", first, ..] and first != "|" {
    return Call { direction: :say, note: words[1..].join(" ") }
  }

  bar = words.find_where(word => word == "|")
    else return Call { direction: parse_direction(words), note: "" }
  Call { direction: parse_direction(words[..bar]), note: words[bar + 1..].join(" ") }
}

fn parse_direction(words: [Str]) -> Direction {
  claim if succeeds { is_direction(words, result) }

  match words {
    ["ADD", dose, "of", name] => :add(parse_name(name), parse_dose(dose))
    ["ADD", amount, name] => :add(parse_name(name), :amount(parse_quantity(amount)))
    ["MORE", dose, "of", name] => {
      :amount(amount) =
        parse_dose(dose) else fail Refusal(:bad, "an extra is an amount, and not a share")
      :more(parse_name(name), amount)
    }
    ["MORE", amount, name] => :more(parse_name(name), parse_quantity(amount))
    ["LEAVE", name] => :leave(parse_name(name))
    ["FETCH", ..] => :fetch(parse_ingredient(words))
    ["TIME", time] => :time(parse_time(time))
    ["HEAT", temperature] => :heat(parse_temperature(temperature))
    else => fail wrong_form(words)
  }
}

// Why words that have no command's form are refused.
fn wrong_form(words: [Str]) -> Refusal {
  form = usage(words.first() else "") else return Refusal(:unknown, "that isn't a host's command")
  Refusal(:bad, "write {form}")
}

// `4/4 of eggs` is all of them, but `1 of eggs` is an egg.
fn parse_dose(word: Str) -> Dose {
  if word == "rest" { return :rest }
  if word == "all" { return :share(fraction.all) }
  if Fraction.parse(word) is some(share)
      and (share.top < share.bottom or (share.is_one() and word.has('/'))) {
    return :share(share)
  }

  :amount(parse_quantity(word))
}

pub fn chooses_a_show(line: [u8]) -> Bool { command_in(line.utf8_lossy()) is "NEW" | "RESUME" }

// The word that a line begins with, which a control character ends just as a space does.
fn command_in(text: Str) -> Text {
  var command = ""
  for c in text.trim_chars(" ").chars {
    if c == ' ' or c.is_unsafe_to_print() { break }
    command.push_char(c)
  }

  command
}

table usage(command: Str) -> Str? {
  "NEW"           => "NEW show servings"
  "RESUME"        => "RESUME show"
  "INGREDIENT"    => "INGREDIENT name amount [volume=weight | cut=part]"
  "ADD"           => "ADD amount ingredient [| note], or ADD share of ingredient [| note]"
  "MORE"          => "MORE amount ingredient [| note]"
  "LEAVE"         => "LEAVE ingredient [| note]"
  "FETCH"         => "FETCH name amount [volume=weight | cut=part] [| note]"
  "TIME"          => "TIME duration [| note]"
  "HEAT"          => "HEAT temperature [| note]"
  "CUE"           => "CUE number, and then ADD, MORE, LEAVE, FETCH, TIME, HEAT or SAY"
  "SAY"           => "SAY note"
  "DELETE"        => "DELETE show"
  "OPEN" or "END" => "it with nothing after it"
  else            => none
}

fn words_of(line: [u8]) -> List<Str> {
  text = line.utf8() else fail Refusal(:unknown, "a line has to be UTF-8")
  text.words().list()
}

const no_controls = "a line can't have control characters"

fn has_controls(text: Str) -> Bool { text.chars.any(c => c.is_unsafe_to_print()) }

fn is_direction_mark(c: Char) -> Bool { c is '\u{200E}' | '\u{200F}' }

// A host's words reach every cook's screen, where a control character could forge another line. A
// direction mark can't, and a note is the only argument whose parser accepts one.
fn check_controls(text: Str) {
  if has_controls(text.words().first() else "")
      or text.chars.any(c => c.is_unsafe_to_print() and not is_direction_mark(c)) {
    fail Refusal(if usage(command_in(text)) is none { :unknown } else { :bad }, no_controls)
  }
}

fn parse_name(word: Str) -> Name {
  Name.of(word) else fail Refusal(:bad, "a name is 1 to {recipe.max_name_size} of a-z, 0-9 and -")
}

fn parse_servings(word: Str) -> Servings {
  if word.parse_digits(10) is some(number) and Servings.of(number) is some(servings) {
    return servings
  }

  fail Refusal(:bad, "servings are a whole number from 1 to {recipe.max_servings}")
}

fn parse_cue_number(word: Str) -> Int {
  word.parse_digits(10) else fail Refusal(:bad, "{word} isn't a cue's number")
}

fn parse_quantity(word: Str) -> Quantity {
  Quantity.parse(word)
    else fail Refusal(:bad, "{word} isn't a usable amount, such as 250g, 1-1/2cup or 3")
}

fn parse_time(word: Str) -> Time {
  Time.parse(word) else fail Refusal(:bad, "{word} isn't a usable time, such as 90s, 25min or 1.5h")
}

fn parse_temperature(word: Str) -> Temperature {
  Temperature.parse(word)
    else fail Refusal(:bad, "{word} isn't a usable temperature, such as 180C or 350F")
}

// INGREDIENT and FETCH are each followed by a name, an amount and perhaps a detail.
fn parse_ingredient(words: [Str]) -> Ingredient {
  if words.size is not 3 | 4 { fail wrong_form(words) }
  ingredient = Ingredient { name: parse_name(words[1]), amount: parse_quantity(words[2]) }
  if words.get(3) is some(detail) { with_detail(ingredient, detail) } else { ingredient }
}

fn with_detail(ingredient: Ingredient, word: Str) -> Ingredient {
  if ingredient.amount.unit.dimension is :count {
    cut = parse_cut(word) else fail Refusal(:bad, "a piece is cut into equal parts, as in cut=1/4")
    return Ingredient { ..ingredient, cut }
  }

  density = parse_density(word)
    else fail Refusal(:bad, "give a volume and its real weight, as in 1cup=125g")
  Ingredient { ..ingredient, density }
}

fn parse_cut(word: Str) -> quantity.Ticks? {
  part = try Quantity.parse(try word.strip_prefix("cut="))
  if part.unit is :piece and part.unit.ticks % part.ticks == 0 { part.ticks } else { none }
}

fn parse_density(word: Str) -> Density? {
  (left, right) = word.cut('=')
  (volume, weight) = (try Quantity.parse(left), try Quantity.parse(try right))
  if volume.unit.dimension is not :volume or weight.unit.dimension is not :weight { return none }
  if not recipe.is_plausible_density(volume.ticks, weight.ticks) { return none }
  Density { volume: volume.ticks, weight: weight.ticks }
}

fn parse_kitchen(servings: Str, units: Str, tool_words: [Str]) -> Kitchen {
  claim if succeeds { is_kitchen(servings, units, tool_words, result) }

  system = System.from_name(units) else fail Refusal(:bad, "units are metric or us")
  if tool_words.size > max_tools { fail Refusal(:bad, "a cook can name {max_tools} tools") }
  tools = tool_words.map(word => parse_tool(word))
  if not chart.can_combine(tools.filter(tool => tool.kind is :scoop)) {
    fail Refusal(:bad, "those sizes are too uneven to combine, so leave out the largest or oddest")
  }

  Kitchen { servings: parse_servings(servings), system, tools }
}

fn parse_tool(word: Str) -> Measure {
  claim if succeeds { is_tool(word, result) }

  step = word.strip_prefix("scale=")
  size = parse_quantity(step else word)
  match (step, size.unit.dimension) {
    (none, :volume) => Measure { kind: :scoop, size }
    (some(_), :weight) => Measure { kind: :scale, size }
    else => fail Refusal(:bad, "a tool is a volume such as 1/4cup, or a scale such as scale=1g")
  }
}
