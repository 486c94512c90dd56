// Parses the lines that clients send. Every range is checked here, where the value comes in.
import ./quantity { Quantity }
import ./recipe { Density, Ingredient, Name, Servings }
import ./refusal { Refusal }
import ./state { Change }

pub const max_line_size = 1_024

// A connection's first line, which says what kind of client it is.
pub type Greeting = host(token: Text)

pub type HostCommand = new(name: Name, servings: Servings) | resume(name: Name) | change(Change)

pub fn parse_greeting(line: [u8]) -> Greeting {
  match words_of(line) {
    ["HOST", token] => :host(token)
    else => fail Refusal(:unknown, "begin with HOST token")
  }
}

pub fn parse_host_command(line: [u8]) -> HostCommand {
  match words_of(line) {
    ["NEW", name, servings] => :new(parse_name(name), parse_servings(servings))
    ["RESUME", name] => :resume(parse_name(name))
    ["INGREDIENT", name, amount] => :change(:add_ingredient(parse_ingredient(name, amount)))
    ["INGREDIENT", name, amount, detail] =>
      :change(:add_ingredient(with_detail(parse_ingredient(name, amount), detail)))
    ["OPEN"] => :change(:open)
    [command, ..] if usage(command) is some(form) => fail Refusal(:bad, "write {form}")
    else => fail Refusal(:unknown, "that isn't a host's command")
  }
}

pub fn chooses_a_show(line: [u8]) -> Bool {
  line.words().first() is some(command) and (command == "NEW" or command == "RESUME")
}

table usage(command: Str) -> Str? {
  "NEW"        => "NEW show servings"
  "RESUME"     => "RESUME show"
  "INGREDIENT" => "INGREDIENT name amount [volume=weight | cut=part]"
  "OPEN"       => "it with nothing after it"
  else         => none
}

// A host's words reach every cook's screen, where a control character could forge another line.
fn words_of(line: [u8]) -> List<Str> {
  text = line.utf8() else fail Refusal(:unknown, "a line has to be UTF-8")
  if text.chars.any(c => c.is_unsafe_to_print()) {
    fail Refusal(:unknown, "a line can't have control characters")
  }

  text.words().list()
}

fn parse_name(word: Str) -> Name {
  Name.of(word) else fail Refusal(:bad, "a name is 1 to {recipe.max_name_size} of a-z, 0-9 and -")
}

fn parse_servings(word: Str) -> Servings {
  if word.parse_digits(10) is some(number) and Servings.of(number) is some(servings) {
    return servings
  }

  fail Refusal(:bad, "servings are a whole number from 1 to {recipe.max_servings}")
}

fn parse_quantity(word: Str) -> Quantity {
  Quantity.parse(word)
    else fail Refusal(:bad, "{word} isn't a usable amount, such as 250g, 1-1/2cup or 3")
}

fn parse_ingredient(name: Str, amount: Str) -> Ingredient {
  Ingredient { name: parse_name(name), amount: parse_quantity(amount) }
}

fn with_detail(ingredient: Ingredient, word: Str) -> Ingredient {
  if ingredient.amount.unit.dimension is :count {
    cut = parse_cut(word) else fail Refusal(:bad, "a piece is cut into equal parts, as in cut=1/4")
    return Ingredient { ..ingredient, cut }
  }

  density = parse_density(word)
    else fail Refusal(:bad, "give a volume and its real weight, as in 1cup=125g")
  Ingredient { ..ingredient, density }
}

fn parse_cut(word: Str) -> quantity.Ticks? {
  part = try Quantity.parse(try word.strip_prefix("cut="))
  if part.unit is :piece and part.unit.ticks % part.ticks == 0 { part.ticks } else { none }
}

fn parse_density(word: Str) -> Density? {
  (left, right) = word.cut('=')
  (volume, weight) = (try Quantity.parse(left), try Quantity.parse(try right))
  if volume.unit.dimension is not :volume or weight.unit.dimension is not :weight { return none }
  if not recipe.is_plausible_density(volume.ticks, weight.ticks) { return none }
  Density { volume: volume.ticks, weight: weight.ticks }
}
