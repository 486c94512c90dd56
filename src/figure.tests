import ./cue { Cue }
import ./playing { open_show, publish }
import ./quantity { Unit }
import ./refusal { Refusal }

// What cooks with each number of servings read for a figure in a show for four.
fn readings(figure: Str, servings: [Servings]) -> List<Text> {
  servings.map(count => scale(figure, 4, count) else panic("not a figure"))
}

expect readings("12", [1, 2, 4, 1_000]) == ["3", "6", "12", "3000"]
expect readings("1.5l", [1, 4, 8, 30]) == ["0.38l", "1.5l", "3l", "11l"]
expect readings("1-1/2kg", [1, 4, 8, 30]) == ["0.38kg", "1-1/2kg", "3kg", "11kg"]

test "a tie goes up, and nothing is rounded away" {
  expect readings("5", [1, 2, 6]) == ["1", "3", "8"]
  expect readings("850g", [3]) == ["638g"]
  expect readings("1", [1]) == ["1"]
  expect readings("0.01g", [1]) == ["0.01g"]
  expect readings("0.001g", [4, 5]) == ["0.001g", "0.01g"]
}

test "hundredths stop at 10, and have no trailing zeros" {
  for (figure, half) in [
    ("0.1cup", "0.05cup"),
    ("1cup", "0.5cup"),
    ("19.98g", "9.99g"),
    ("19.99g", "10g"),
    ("20.02g", "10g"),
    ("21g", "11g"),
  ] {
    expect scale(figure, 4, 2) == half
  }
}

test "a whole number is a figure in any form" {
  figure = each("012", "12.0", "24/2", "11-2/2")
  expect readings(figure, [2, 4]) == ["6", figure]
}

test "a figure can be scaled past the limits on an amount" {
  expect scale("1000000", 1, 1_000) == "1000000000"
  expect scale("1000kg", 1, 1_000) == "1000000kg"
  expect scale("1/24000g", 1_000, 1) == "0.01g"
}

test "a time or a temperature is the host's for any servings" (host: Servings, cook: Servings) {
  for figure in ["90s", "25min", "1-1/2h", "1.5min", "180C", "350F", "0C", "-18C"] {
    expect scale(figure, host, cook) == figure
  }
}

test "what a command would refuse isn't a figure, and nor is a part of a piece" {
  words = ["", "rolls", "g", "3xyz", "12G", "12 rolls", " 12", "12 g", "1,000", "١٢", "12\u{200F}"]
  numbers = ["0", "0g", "-1", "+1", "1/2", "1.5", "1.5C", "1/7cup", "1001kg", "1000001", "12345678"]
  expect scale(each(each(words), each(numbers)), 4, each(2, 4)) is none
}

type Number = Int where 1 <= it <= 1_000

// README.md's rule for writing top / bottom, done the slow way.
fn plainly_scaled(top: Int, bottom: Int, symbol: Str) -> Text {
  if symbol.is_empty() or top >= 10 * bottom {
    return "{max(top / bottom + if 2 * (top % bottom) >= bottom { 1 } else { 0 }, 1)}{symbol}"
  }

  var hundredths = 1
  while (2 * hundredths + 1) * bottom <= 200 * top { hundredths += 1 }

  decimals = "{(hundredths % 100).zero_pad(2)}".trim_suffix("0").trim_suffix("0")
  "{hundredths / 100}{if decimals.is_empty() { "" } else { "." }}{decimals}{symbol}"
}

test "a figure in any unit agrees with a plain model" (
  number: Number,
  host: Servings,
  cook: Servings,
) {
  for unit in Unit.all {
    for bottom in 1..=4 {
      if unit is :piece and number % bottom != 0 { continue }
      figure = "{number}/{bottom}{unit.symbol}"
      scaled = plainly_scaled(number * cook, bottom * host, unit.symbol)
      expect scale(figure, host, cook) == if cook == host { figure } else { scaled }
    }
  }
}

expect scale_note(`trays {2}, cases {5}, tins {1}`, 4, 1) == "trays 1, cases 1, tins 1"
expect scale_note(`trays {2}, cases {5}, tins {1}`, 4, 6) == "trays 3, cases 8, tins 2"
expect scale_note(`{6}-{8} crêpes {{12}}`, 4, 2) == `3-4 crêpes {6}`
expect scale_note(`{12 or {6}, 2{4}{8}}`, 4, 2) == `{12 or 3, 224}`
expect scale_note(`bake {12} for {25min} at {180C}`, 4, 2) == "bake 6 for 25min at 180C"

test "anything else in braces, and a brace with no partner, is passed on" {
  note = each(`{rolls} {} {0} {1/2} {12 rolls} {3xyz} 12} {12`, "", `{`, `}{`, `{ 12 }`, "12 rolls")
  expect scale_note(note, 4, each(2, 4)) == note
}

// Few enough that drawn notes often have figures, and braces that nest or have no partner.
table Token | text: Str {
  open      | `{`
  close     | `}`
  two       | "2"
  grams     | "g"
  space     | " "
  word      | "crêpes"
  figure    | `{8}`
}

// Looks for a figure between every two places in a note.
fn plainly_scaled_note(note: Str, host: Servings, cook: Servings) -> Text {
  for start in 0..note.size {
    for end in start..note.size {
      if note[start] == '{'
          and note[end] == '}'
          and scale(note[start + 1..end], host, cook) is some(figure) {
        return "{note[..start]}{figure}{plainly_scaled_note(note[end + 1..], host, cook)}"
      }
    }
  }

  note
}

test "a note agrees with a plain model, however its braces fall" (
  tokens: List<Token>,
  host: Servings,
  cook: Servings,
) {
  note = tokens.map(token => token.text).join("")
  expect scale_note(note, host, cook) == plainly_scaled_note(note, host, cook)
}

// A number in a note, and whether cooks get different ones with no unit.
table Numeral | text: Str | is_scaled_bare: Bool {
  figure      | `{25}`    | true
  fraction    | `{50/2}`  | true
  range       | `20-{25}` | true
  stray_brace | `{{25}`   | true
  unbraced    | "25"      | false
  half        | `{1/2}`   | false
  unclosed    | `{25`     | false
  minutes     | `{25min}` | false
  degrees     | `{180C}`  | false
}

// All that makes the number before it a time or a temperature, and some words that nearly do.
const clock_and_oven_words = """
  ° º ℃ ℉ °C ºF °ish sec secs second seconds min mins minute minutes h hr hrs hour hours h30
  c f deg degree degrees celsius fahrenheit Min. hour's
  """

const other_words = "rolls mint cups fèves hâchés degustations secret c中 hя minß (min) sprigs"

test "a cue is refused just when cooks would read different times or temperatures in it" {
  numeral = each(Numeral.all)
  gap = each("", " ", "-", " - ", "\u{A0}", "\u{202F}\u{2010}\u{2011}")
  for word in clock_and_oven_words.words().list() + other_words.words().list() + ["s"] {
    is_time_or_heat = clock_and_oven_words.words().has(word) or (word == "s" and gap.is_empty())
    for ending in ["{word}", "{word.upper_ascii()}, \{6} more"] {
      for command in [
        "ADD rest of eggs |",
        "MORE 1 eggs |",
        "LEAVE eggs |",
        "FETCH nuts 9 |",
        "TIME 1h |",
        "HEAT 90C |",
        "SAY",
      ] {
        cue = first_cue("{command} \{12} rolls, \{5g} C, {numeral.text}{gap}{ending}")
        expect (cue is none) == (is_time_or_heat and numeral.is_scaled_bare)
        if is_time_or_heat and cue is some(published) {
          expect published.note_for(4, 8).split(',').get(2)
            == published.note_for(4, 4).split(',').get(2)
        }
      }
    }
  }
}

// Publishes a line in a new show. Returns none if it gets ERR bad.
fn first_cue(line: Str) -> Cue? {
  var show = open_show(["eggs 2"])
  publish(edit show, line) catch Refusal { code: :bad, .. } { return none }
}
