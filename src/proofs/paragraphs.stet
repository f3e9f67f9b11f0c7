// Lemmas on how white space passes through the splitting of a text into lines.
part of paragraphs

proof fn replace_keeps_letters(text: [u8], ending: [u8]) {
  require without_white_space(ending).size == 0
  claim without_white_space(text.replace(ending, "\n")) == without_white_space(text)
  decreases text.size

  if ending.size > 0 and text.find_bytes(ending) is some(at) {
    replace_keeps_letters(text[at + ending.size..], ending)
    prove text == text[..at] + ending + text[at + ending.size..]
  }
}

proof fn parts_keep_letters(text: [u8]) {
  claim text.parts('\n').flat_map(line => without_white_space(line)) == without_white_space(text)
  decreases text.size

  end = text.find_or_end('\n')
  if end < text.size { parts_keep_letters(text[end + 1..]) }
}

proof fn white_space_is_blank(line: [u8]) {
  require without_white_space(line).size == 0
  claim every c in utf8_chars(line) { is_blank_char(c) }
  decreases line.size

  if line.size > 0 { white_space_is_blank(line[1..]) }
}
