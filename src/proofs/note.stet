// Lemmas that adding to a note loses nothing that it had.
part of note

proof fn joining_keeps_parts(one: [u8], other: [u8], piece: [u8]) {
  claim if one.contains(piece) or other.contains(piece) { (one + other).contains(piece) }

  prove every at in 0..=other.size {
    if appears_at(other, piece, at) { appears_at(one + other, piece, one.size + at) }
  }

  prove every at in 0..=one.size {
    if appears_at(one, piece, at) { appears_at(one + other, piece, at) }
  }
}

proof fn joining_keeps_quotes(one: [u8], other: [u8]) {
  claim every spans: List<Span> {
    if has_quote(one, spans) or has_quote(other, spans) { has_quote(one + other, spans) }
  } by {
    joining_keeps_parts(one, other, quote_marked(spans))
  }
}
