// What a cook should read for a note, and why figure.stet can pass on its words a run at a time.
part of figure

// Goes through a note a byte at a time, and keeps each one that isn't in a figure or its braces.
pub spec fn as_read(note: [u8], host_servings: Servings, servings: Servings) -> [u8] {
  first = note.first() else return []
  if leading_figure(note) is some((figure, rest)) {
    return figure.scaled(host_servings, servings).bytes + as_read(rest, host_servings, servings)
  }

  [first] + as_read(note[1..], host_servings, servings)
}

// The figure that a note begins with, if any, and the rest after its braces.
spec fn leading_figure(note: [u8]) -> (Figure, [u8])? {
  if note.first() == '{' and note[1..].cut('}') is (inside, some(rest)) {
    return (try Figure.parse(try inside.utf8()), rest)
  }

  none
}

spec fn has_no_figure_before(note: [u8], end: Int) -> Bool {
  every at in 0..end { leading_figure(note[at..]) is none }
}

proof fn words_are_kept(note: [u8], end: Int, host_servings: Servings, servings: Servings) {
  require 0 <= end <= note.size <= Size.max_items(), has_no_figure_before(note, end)
  claim as_read(note, host_servings, servings)
    == note[..end] + as_read(note[end..], host_servings, servings)

  if end > 0 { words_are_kept(note, end - 1, host_servings, servings) }
}
