// The figures that a host puts in braces, as in `shape into {12} rolls`.
part proofs/figure

import unicode
import ./cooking { Temperature, Time }
import ./fraction { Fraction, Positive }
import ./quantity { Quantity }
import ./recipe { Servings }

// What's between two braces, if it's a whole number, an amount, a time or a temperature.
data Figure {
  text: Str,
  // A time or a temperature has none, since half as many rolls need the same oven for just as long.
  amount: Quantity?,
}

// Returns a note as a cook reads it, with each figure scaled and its braces dropped.
pub fn scale_note(note: Str, host_servings: Servings, servings: Servings) -> Text {
  claim result.bytes == as_read(note, host_servings, servings)

  var told = "", unread = note
  while first_figure(unread) is some((words, figure, rest)) {
    invariant told.bytes + as_read(unread, host_servings, servings)
      == as_read(note, host_servings, servings)

    proof words_are_kept(unread, words.size, host_servings, servings)
    told.add(words)
    told.add(figure.scaled(host_servings, servings))
    unread = rest
  }

  proof words_are_kept(unread, unread.size, host_servings, servings)
  told + unread
}

// Whether a figure with no unit has one for time or temperature after it, as in `{25} minutes`.
pub fn would_scale_time_or_heat(note: Str) -> Bool {
  var unread = note
  while first_figure(unread) is some((_, figure, rest)) {
    if figure.amount?.unit == :piece and starts_with_time_or_heat(rest) { return true }
    unread = rest
  }

  false
}

// Returns a note's first figure, with the words before its braces and the rest after them.
fn first_figure(note: Str) -> (Str, Figure, Str)? {
  claim if result is some((words, figure, rest)) {
    note.bytes.starts_with(words)
      and has_no_figure_before(note, words.size)
      and leading_figure(note.bytes[words.size..]) == (figure, rest.bytes)
  } else {
    has_no_figure_before(note, note.size)
  }

  var unread = note
  while unread.cut('{') is (_, some(after)) {
    invariant unread.size <= note.size and unread.bytes == note.bytes[note.size - unread.size..]
    invariant has_no_figure_before(note, note.size - unread.size)

    if after.cut('}') is (inside, some(rest)) and Figure.parse(inside) is some(figure) {
      return (note[..note.size - after.size - 1], figure, rest)
    }

    unread = after  // A figure may still begin before that closing brace, as in {{12}}.
  }

  none
}

spec fn is_amount(text: Str) -> Bool {
  Quantity.parse(text) is some(amount)
    and (amount.unit is not :piece or amount.ticks % quantity.tick_rate == 0)
}

spec fn is_time_or_temperature(text: Str) -> Bool {
  Time.parse(text) is not none or Temperature.parse(text) is not none
}

fn Figure.parse(text: Str) -> Figure? {
  claim (result is not none) == (is_amount(text) or is_time_or_temperature(text))
  claim if result is some(figure) {
    figure.text == text and figure.amount == Quantity.parse(text)
  }

  claim if is_time_or_temperature(text) { result is some(figure) and figure.amount is none }

  // Every figure begins with a number, so other words in braces needn't be parsed three ways.
  if text.get(0) is not some('0'..='9' | '-') { return none }
  amount = Quantity.parse(text)
  is_figure = if amount is some(Quantity { unit, ticks }) {
    unit is not :piece or ticks % unit.ticks == 0
  } else {
    Time.parse(text) is not none or Temperature.parse(text) is not none
  }

  if is_figure { Figure { text, amount } } else { none }
}

// Returns what a cook reads in place of the figure and its braces.
fn Figure.scaled(self, host_servings: Servings, servings: Servings) -> Text {
  claim if servings != host_servings and @amount is some(hosts) {
    number = scaled_number(hosts, host_servings, servings)
    result.strip_suffix(hosts.unit.symbol) is some(digits)
      and fraction.spells(digits, number.top, number.bottom)
  } else {
    result == @text
  }

  amount = @amount else return @text
  if servings == host_servings { return @text }
  "{scaled_number(amount, host_servings, servings).decimal_text()}{amount.unit.symbol}"
}

const degree_signs: [Str] = ["°", "º", "℃", "℉"]

const time_and_heat_words = """
  sec secs second seconds min mins minute minutes h hr hrs hour hours
  c f deg degree degrees celsius fahrenheit
  """

fn starts_with_time_or_heat(text: Str) -> Bool {
  (gap, rest) = unicode.split_prefix_where(text, c => c.is_space() or is_hyphen(c))
  word = unicode.split_prefix_where(rest, c => unicode.is_letter(c)).0.lower_ascii()
  degree_signs.any(sign => rest.starts_with(sign))
    or time_and_heat_words.words().has(word)
    or (word == "s" and gap.is_empty())  // `{90}s` is a time, but `{12} s'mores` isn't.
}

fn is_hyphen(c: Char) -> Bool { c is '-' | '\u{2010}' | '\u{2011}' }

// Whether a number is the nearest step to top / bottom, where a tie goes up and the least is one.
spec fn is_rounded(number: Fraction, top: Int, bottom: Int, steps_in_one: Int) -> Bool {
  steps = number.top * steps_in_one / number.bottom
  number.top * steps_in_one == steps * number.bottom
    and 2 * top * steps_in_one < (2 * steps + 1) * bottom
    and (steps == 1 or (2 * steps - 1) * bottom <= 2 * top * steps_in_one)
}

// Returns how many of the host's unit a cook has, to the nearest whole number or hundredth.
fn scaled_number(amount: Quantity, host_servings: Servings, servings: Servings) -> Fraction {
  spec exact = amount.ticks * servings
  spec one = amount.unit.ticks * host_servings
  claim is_rounded(
    result,
    exact,
    one,
    if amount.unit is :piece or exact >= 10 * one { 1 } else { 100 },
  )

  (top, bottom) = (amount.ticks * servings, amount.unit.ticks * host_servings)
  steps_in_one: Positive = if amount.unit is :piece or top >= 10 * bottom { 1 } else { 100 }
  nearest = (2 * top * steps_in_one + bottom) / (2 * bottom)
  Fraction(max(nearest, 1), steps_in_one)
}
