// Tells whether a line break falls between sentences, or inside one.
import unicode

pub spec fn is_sentence_end(line: [Char]) -> Bool {
  any at in 0..line.size {
    line[at] is '.' | '!' | '?' | ':' | '…' | '—' | '。' | '！' | '？'
      and every later in at + 1..line.size { line[later].is_space() or is_closer(line[later]) }
  }
}

pub fn ends_sentence(line: Str) -> Bool {
  claim result == is_sentence_end(line.chars.remaining())

  chars = line.char_list()
  at = chars.find_last_where(c => not c.is_space() and not is_closer(c)) else return false
  chars[at] is '.' | '!' | '?' | ':' | '…' | '—' | '。' | '！' | '？'
}

fn is_closer(c: Char) -> Bool {
  c is '"' | '\'' | '”' | '’' | '»' | ')' | ']' | '*' | '_' | '」'
}

// Only lower case shows this. A heading, broken-off speech or another script may end in anything.
pub fn continues_sentence(above: Str, below: Str) -> Bool {
  claim result == (starts_in_lower_case(below) and not is_sentence_end(above.chars.remaining()))

  starts_in_lower_case(below) and not ends_sentence(above)
}

// A sentence may also go on with a capital, as a name does. But a line that ends early with a
// capital is more like a heading.
pub fn seems_wrapped(above: Str, below: Str, ends_early: Bool) -> Bool {
  if continues_sentence(above, below) { return true }
  word = above.words().last() else return false
  word.char_list().last() is some(last)
    and (unicode.is_letter(last) or unicode.is_digit(last) or last is ',' | ';' | '，' | '、')
    and (not ends_early or starts_in_lower_case(word))
}

pub fn starts_in_lower_case(line: Str) -> Bool {
  line.trim_start().decode_char(0) is some((first, _)) and unicode.is_lower(first)
}
