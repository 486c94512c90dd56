// The figures that a host puts in braces, as in `shape into {12} rolls`.
part proofs/figure

import unicode
import ./cooking { Temperature, Time }
import ./fraction { Fraction, Positive }
import ./quantity { Quantity }
import ./recipe { Servings }

// Returns a note as a cook reads it, with each figure scaled and its braces dropped.
pub fn scale_note(note: Str, host_servings: Servings, servings: Servings) -> Text {
  claim result.bytes == as_read(note, host_servings, servings)

  var told = "", unread = note
  while first_braces(unread) is some((words, inside, rest)) {
    invariant told.bytes + as_read(unread, host_servings, servings)
      == as_read(note, host_servings, servings)

    prove every at in 0..words.size {
      not begins_with_a_figure(unread.bytes[at..], host_servings, servings)
    } by {
      outer_brace_is_kept(unread.bytes[at..], words.size - at, host_servings, servings)
    }

    told.add(words)
    if scale(inside, host_servings, servings) is some(figure) {
      proof words_are_kept(unread, words.size, host_servings, servings)
      told.add(figure)
    } else {
      proof words_are_kept(unread, unread.size - rest.size, host_servings, servings)
      told.add(unread[words.size..unread.size - rest.size])
    }

    unread = rest
  }

  proof words_are_kept(unread, unread.size, host_servings, servings)
  told + unread
}

// Returns what's before, inside and after a note's first pair of braces. Of nested ones, as in
// {{12}}, that's the innermost, since no figure has a brace in it.
fn first_braces(note: Str) -> (Str, Str, Str)? {
  claim if result is some((words, inside, rest)) {
    note.bytes == words.bytes + ['{'] + inside.bytes + ['}'] + rest.bytes
      and not inside.has('{')
      and not inside.has('}')
      and every at in 0..words.size { note[at] != '{' or not words.bytes[at..].has('}') }
  } else {
    every at in 0..note.size { note[at] != '{' or not note.bytes[at..].has('}') }
  }

  first = try note.find('{')
  var open = first
  for at in first + 1..note.size {
    invariant first <= open < at and note[open] == '{'

    if note[at] == '}' { return (note[..open], note[open + 1..at], note[at + 1..]) }
    if note[at] == '{' { open = at }
  }

  none
}

spec fn is_amount(text: Str) -> Bool {
  Quantity.parse(text) is some(amount)
    and (amount.unit is not :piece or amount.ticks % quantity.tick_rate == 0)
}

spec fn is_time_or_temperature(text: Str) -> Bool {
  Time.parse(text) is not none or Temperature.parse(text) is not none
}

// Returns what a cook reads for the text between two braces, or none if that isn't a figure.
fn scale(text: Str, host_servings: Servings, servings: Servings) -> Text? {
  claim (result is not none) == (is_amount(text) or is_time_or_temperature(text))
  claim if result is some(told) and servings == host_servings { told == text }
  claim if is_time_or_temperature(text) { result is some(told) and told == text }
  claim if result is some(told)
      and servings != host_servings
      and Quantity.parse(text) is some(hosts) {
    number = scaled_number(hosts, host_servings, servings)
    told.strip_suffix(hosts.unit.symbol) is some(digits)
      and fraction.spells(digits, number.top, number.bottom)
  }

  if parse_amount(text) is some(amount) {
    if servings == host_servings { return text }
    return "{scaled_number(amount, host_servings, servings).decimal_text()}{amount.unit.symbol}"
  }

  // These are figures too, but half as many rolls need the same oven for just as long.
  if Time.parse(text) is not none or Temperature.parse(text) is not none { text } else { none }
}

// Reads the figures that are scaled, which are whole numbers and amounts with a unit.
fn parse_amount(text: Str) -> Quantity? {
  amount = try Quantity.parse(text)
  if amount.unit is :piece and amount.ticks % amount.unit.ticks != 0 { none } else { amount }
}

// Whether a figure with no unit has one for time or temperature after it, as in `{25} minutes`.
pub fn would_scale_time_or_heat(note: Str) -> Bool {
  var unread = note
  while first_braces(unread) is some((_, inside, rest)) {
    if parse_amount(inside)?.unit == :piece and starts_with_time_or_heat(rest) { return true }
    unread = rest
  }

  false
}

const degree_signs: [Str] = ["°", "º", "℃", "℉"]

const time_and_heat_words = """
  sec secs second seconds min mins minute minutes h hr hrs hour hours
  c f deg degree degrees celsius fahrenheit
  """

fn starts_with_time_or_heat(text: Str) -> Bool {
  (gap, rest) = unicode.split_prefix_where(text, c => c.is_space() or is_hyphen(c))
  word = unicode.split_prefix_where(rest, c => unicode.is_letter(c)).0.lower_ascii()
  degree_signs.any(sign => rest.starts_with(sign))
    or time_and_heat_words.words().has(word)
    or (word == "s" and gap.is_empty())  // `{90}s` is a time, but `{12} s'mores` isn't.
}

fn is_hyphen(c: Char) -> Bool { c is '-' | '\u{2010}' | '\u{2011}' }

// Whether a number is the nearest step to top / bottom, where a tie goes up and the least is one.
spec fn is_rounded(number: Fraction, top: Int, bottom: Int, steps_in_one: Int) -> Bool {
  steps = number.top * steps_in_one / number.bottom
  number.top * steps_in_one == steps * number.bottom
    and 2 * top * steps_in_one < (2 * steps + 1) * bottom
    and (steps == 1 or (2 * steps - 1) * bottom <= 2 * top * steps_in_one)
}

// Returns how many of the host's unit a cook has, to the nearest whole number or hundredth.
fn scaled_number(amount: Quantity, host_servings: Servings, servings: Servings) -> Fraction {
  spec exact = amount.ticks * servings
  spec one = amount.unit.ticks * host_servings
  claim is_rounded(
    result,
    exact,
    one,
    if amount.unit is :piece or exact >= 10 * one { 1 } else { 100 },
  )

  (top, bottom) = (amount.ticks * servings, amount.unit.ticks * host_servings)
  steps_in_one: Positive = if amount.unit is :piece or top >= 10 * bottom { 1 } else { 100 }
  nearest = (2 * top * steps_in_one + bottom) / (2 * bottom)
  Fraction(max(nearest, 1), steps_in_one)
}
