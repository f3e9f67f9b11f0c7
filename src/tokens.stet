// Splits a paragraph into its words and marks, which are what a merge takes or leaves.
import fnv
import unicode
import ./paragraphs { Gap, Paragraph }

// `start` is its place among the paragraph's letters. In a script that has no spaces, each
// character counts as a mark. There's no gap at either end of a paragraph.
pub data Token {
  text: Str,
  is_word: Bool,
  start: Size,
  before: Gap?,
  after: Gap?,
  context: Context = Context {},
}

// Hashes of nearby words, which tell one "." or "the" from another. They're 0 if there's none.
pub data Context {
  host: u32 = 0,   // the word that a punctuation mark goes with
  left: u32 = 0,   // the word just before a word, or the first of those before a mark
  right: u32 = 0,  // the word just after a word
}

pub fn split(paragraph: Paragraph) -> List<Token> {
  letters = paragraph.letters.utf8() else panic("a paragraph is only split at ASCII white space")
  var found = List<Token>(), start: Size = 0, run_end: Size = 0
  while start < letters.size {
    if start == run_end {
      run_end += 1
      while paragraph.gaps.get(run_end) == :nothing { run_end += 1 }
    }

    (text, is_word) = first_token(letters[start..run_end])
    end = start + text.size
    before: Gap? = if start == 0 { none } else { paragraph.gaps[start] }
    found.push(Token { text, is_word, start, before, after: paragraph.gaps.get(end) })
    start = end
  }

  add_contexts(edit found)
  found
}

fn add_contexts(edit found: List<Token>) {
  hashes = found.map(
    token => if token.text.decode_char(0) is some((c, _)) and is_letter_or_digit(c) {
      fnv.hash_32(token.text)
    } else {
      0
    }
  )
  var start = 0, first_word: u32 = 0
  for run in hashes.chunks_by(hash => hash == 0) {
    end = start + run.size
    if run[0] != 0 { first_word = run[0] }

    // A mark goes with the word before it, unless it only touches the next, as an opening quote
    // does.
    opening = found[start..min(end + 1, found.size)].find_last_where(
      token => token.before is :space or token.start == 0
    )
    for at in start..end {
      found[at].context = if run[0] != 0 {
        Context { left: hashes.get(at - 1) else 0, right: hashes.get(at + 1) else 0 }
      } else {
        opens = opening is some(offset) and at >= start + offset and end < hashes.size
        Context { host: hashes.get(if opens { end } else { start - 1 }) else 0, left: first_word }
      }
    }

    start = end
  }
}

fn first_token(run: Str) -> (Str, Bool) {
  var size = 0
  for character in unicode.graphemes(run) {
    if not (character.decode_char(0) is some((c, _)) and is_in_word(c)) { break }
    size += character.size
  }

  if size > 0 { (run[..size], true) } else { (unicode.first_graphemes(run, 1), false) }
}

fn is_letter_or_digit(c: Char) -> Bool { unicode.is_letter(c) or unicode.is_digit(c) }

fn is_in_word(c: Char) -> Bool {
  is_letter_or_digit(c)
    and not paragraphs.is_unspaced(c)
    and unicode.script(c) is not :thai | :lao | :khmer | :myanmar
}

// Whether these look like two spellings of one word, going by how they start and end.
pub fn Token.is_like(self, other: Token) -> Bool {
  if not @is_word or not other.is_word { return false }
  (one, two) = (@text.bytes, other.text.bytes)
  shorter = min(one.size, two.size)
  var front = 0, back = 0
  while front < shorter and one[front] == two[front] { front += 1 }
  while back < shorter and one[one.size - 1 - back] == two[two.size - 1 - back] { back += 1 }
  3 * (front + back) >= max(one.size, two.size)
}
