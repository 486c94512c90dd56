// What a cook should read for a note, and why figure.stet can pass on its words a run at a time.
part of figure

// Goes through a note a byte at a time, and keeps each one that isn't in a figure or its braces.
pub spec fn as_read(note: [u8], host_servings: Servings, servings: Servings) -> [u8] {
  first = note.first() else return []
  if first == '{'
      and note[1..].cut('}') is (inside, some(rest))
      and inside.utf8() is some(text)
      and scale(text, host_servings, servings) is some(figure) {
    return figure.bytes + as_read(rest, host_servings, servings)
  }

  [first] + as_read(note[1..], host_servings, servings)
}

spec fn begins_with_a_figure(note: [u8], host_servings: Servings, servings: Servings) -> Bool {
  note.first() == '{'
    and note[1..].cut('}') is (inside, some(_))
    and inside.utf8() is some(text)
    and scale(text, host_servings, servings) is not none
}

proof fn no_figure_has_a_brace(text: Str) {
  require text.has('{')
  claim not is_amount(text) and not is_time_or_temperature(text)
}

// A brace that isn't closed until after the next one opens can't begin a figure.
proof fn outer_brace_is_kept(note: [u8], next: Int, host_servings: Servings, servings: Servings) {
  require 0 < next < note.size <= Size.max_items(), note[next] == '{'
  require note[0] != '{' or not note[..next].has('}')
  claim not begins_with_a_figure(note, host_servings, servings)

  if note[0] == '{' and note[1..].cut('}') is (inside, some(_)) and inside.utf8() is some(text) {
    no_figure_has_a_brace(text)
  }
}

proof fn words_are_kept(note: [u8], end: Int, host_servings: Servings, servings: Servings) {
  require 0 <= end <= note.size <= Size.max_items()
  require every at in 0..end {
    not begins_with_a_figure(note[at..], host_servings, servings)
  }

  claim as_read(note, host_servings, servings)
    == note[..end] + as_read(note[end..], host_servings, servings)

  if end > 0 { words_are_kept(note, end - 1, host_servings, servings) }
}
