// Parses the lines that clients send. Every range is checked here, where the value comes in.
import ./recipe { Name, Servings }
import ./refusal { Refusal }

pub const max_line_size = 1_024

// A connection's first line, which says what kind of client it is.
pub type Greeting = host(token: Text)

pub type HostCommand = new(name: Name, servings: Servings)

pub fn parse_greeting(line: [u8]) -> Greeting {
  match words_of(line) {
    ["HOST", token] => :host(token)
    else => fail Refusal(:unknown, "begin with HOST token")
  }
}

pub fn parse_host_command(line: [u8]) -> HostCommand {
  match words_of(line) {
    ["NEW", name, servings] => :new(parse_name(name), parse_servings(servings))
    [command, ..] if usage(command) is some(form) => fail Refusal(:bad, "write {form}")
    else => fail Refusal(:unknown, "that isn't a host's command")
  }
}

table usage(command: Str) -> Str? {
  "NEW" => "NEW show servings"
  else  => none
}

// A host's words reach every cook's screen, where a control character could forge another line.
fn words_of(line: [u8]) -> List<Str> {
  text = line.utf8() else fail Refusal(:unknown, "a line has to be UTF-8")
  if text.chars.any(c => c.is_unsafe_to_print()) {
    fail Refusal(:unknown, "a line can't have control characters")
  }

  text.words().list()
}

fn parse_name(word: Str) -> Name {
  Name.of(word) else fail Refusal(:bad, "a name is 1 to {recipe.max_name_size} of a-z, 0-9 and -")
}

fn parse_servings(word: Str) -> Servings {
  if word.parse_digits(10) is some(number) and Servings.of(number) is some(servings) {
    return servings
  }

  fail Refusal(:bad, "servings are a whole number from 1 to {recipe.max_servings}")
}
