// Splits a paragraph into its words and marks, which are what a merge takes or leaves.
import unicode
import ./paragraphs { Gap, Paragraph }

// `start` is its place among the paragraph's letters. In a script that has no spaces, each
// character counts as a mark. The gap at either end of a paragraph is `either`, since nothing shows
// there.
pub data Token { text: Str, is_word: Bool, start: Size, before: Gap, after: Gap }

pub fn split(paragraph: Paragraph) -> List<Token> {
  letters = paragraph.letters.utf8() else panic("a paragraph is only split at ASCII white space")
  var found = List<Token>(), start: Size = 0, run_end: Size = 0
  while start < letters.size {
    if start == run_end {
      run_end += 1
      while paragraph.gaps.get(run_end) == :nothing { run_end += 1 }
    }

    (text, is_word) = first_token(letters[start..run_end])
    end = start + text.size
    before: Gap = if start == 0 { :either } else { paragraph.gaps[start] }
    found.push(Token { text, is_word, start, before, after: paragraph.gaps.get(end) else :either })
    start = end
  }

  found
}

fn first_token(run: Str) -> (Str, Bool) {
  var size = 0
  for character in unicode.graphemes(run) {
    if not (character.decode_char(0) is some((c, _)) and is_in_word(c)) { break }
    size += character.size
  }

  if size > 0 { (run[..size], true) } else { (unicode.first_graphemes(run, 1), false) }
}

fn is_in_word(c: Char) -> Bool {
  (unicode.is_letter(c) or unicode.is_digit(c))
    and not paragraphs.is_unspaced(c)
    and unicode.script(c) is not :thai | :lao | :khmer | :myanmar
}

// Whether these look like two spellings of one word, going by how they start and end.
pub fn Token.is_like(self, other: Token) -> Bool {
  if not @is_word or not other.is_word { return false }
  (one, two) = (@text.bytes, other.text.bytes)
  shorter = min(one.size, two.size)
  var front = 0, back = 0
  while front < shorter and one[front] == two[front] { front += 1 }
  while back < shorter and one[one.size - 1 - back] == two[two.size - 1 - back] { back += 1 }
  3 * (front + back) >= max(one.size, two.size)
}
