// What a cook should read for a note, and why figure.stet can pass on its words a run at a time.
part of figure

// Goes through a note a byte at a time, and keeps each one that isn't in a figure or its braces.
pub spec fn as_read(note: [u8], host_servings: Servings, servings: Servings) -> [u8] {
  first = note.first() else return []
  if first == '{'
      and note[1..].cut('}') is (inside, some(rest))
      and inside.utf8() is some(text)
      and scale(text, host_servings, servings) is some(figure) {
    return figure.bytes + as_read(rest, host_servings, servings)
  }

  [first] + as_read(note[1..], host_servings, servings)
}

proof fn words_are_kept(words: [u8], rest: [u8], host_servings: Servings, servings: Servings) {
  require not words.has('{'), (words + rest).size <= Size.max_items()
  claim as_read(words + rest, host_servings, servings)
    == words + as_read(rest, host_servings, servings)

  if words.size > 0 { words_are_kept(words[1..], rest, host_servings, servings) }
}
