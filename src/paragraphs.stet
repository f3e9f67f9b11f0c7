// Splits a manuscript into paragraphs, in a form that doesn't depend on how its lines are wrapped.
import unicode

// No editor wraps text this wide, so a longer line is a whole paragraph that was never wrapped.
const widest_wrapped_line = 200

// What comes before a letter. `either` is a line break that may or may not stand for a space, such
// as the one after the hyphen in "well-known" or in "pre- and post-war".
pub type Gap = nothing | space | either

// `letters` is every byte but white space, so it includes punctuation. Each has its gap in `gaps`.
pub type Paragraph {
  pub readonly line: Int,
  pub readonly letters: List<u8>,
  pub readonly gaps: List<Gap>,
}
  claim @gaps.size == @letters.size

// How a line is joined to the text before it.
type Join = new_paragraph | wrapped(Gap)

table can_be_same(one: Gap, other: Gap) -> Bool {
  :nothing | :space   => false
  :space   | :nothing => false
  _        | _        => true
}

// Every letter and punctuation mark matches, and neither has a space where the other has none.
pub spec fn same_wording(one: Paragraph, other: Paragraph) -> Bool {
  one.letters == other.letters and every at in 0..one.gaps.size {
    one.gaps[at] == other.gaps[at] or one.gaps[at] is :either or other.gaps[at] is :either
  }
}

// Whether the two differ in nothing but wrapping and the width of their spaces.
pub fn Paragraph.reads_as(self, other: Paragraph) -> Bool {
  claim result == same_wording(self, other)

  if @letters != other.letters { return false }
  for at, gap in @gaps {
    if not can_be_same(gap, other.gaps[at]) { return false }
  }

  true
}

// The paragraph on one line.
pub fn Paragraph.text(self) -> Text {
  var bytes = List<u8>()
  for at, letter in @letters {
    if @gaps[at] is :space { bytes.push(' ') }
    bytes.push(letter)
  }

  bytes.into_text() else panic("a paragraph is only split at ASCII white space")
}

pub spec fn all_letters(found: [Paragraph]) -> [u8] {
  found.flat_map(paragraph => paragraph.letters)
}

pub spec fn without_white_space(text: [u8]) -> [u8] {
  text.filter(byte => not (byte is ' ' | '\t' | '\n' | '\r' | 12))
}

pub fn split(text: Str) -> List<Paragraph> {
  // Nothing but white space is left out, so no edit can hide from the comparison.
  claim all_letters(result) == without_white_space(text.bytes)

  joins = joins_of(text.replace("\r\n", "\n").replace("\r", "\n").split('\n').list())
  var found = List<Paragraph>(), letters = List<u8>(), gaps = List<Gap>()
  var line = 1, first_line = 1, join = Join.new_paragraph
  for at, byte in text.bytes {
    invariant all_letters(found) + letters == without_white_space(text.bytes[..at])

    if byte == '\n' or (byte == '\r' and text.get(at + 1) != '\n') {
      join = joins[line]
      line += 1
    } else if byte.is_space() {
      if join is :wrapped(:nothing) { join = :wrapped(:space) }
    } else {
      if join is :new_paragraph {
        if not letters.is_empty() { found.push(Paragraph { line: first_line, letters, gaps }) }
        (first_line, letters, gaps) = (line, [], [])
      }

      letters.push(byte)
      gaps.push(if join is :wrapped(gap) { gap } else { :nothing })
      join = :wrapped(:nothing)
    }
  }

  if not letters.is_empty() { found.push(Paragraph { line: first_line, letters, gaps }) }
  found
}

// Returns a Join for each line. Blank lines always part paragraphs. Some manuscripts have none, and
// give each paragraph one long line or an indent, so those start one too at the end of a sentence.
fn joins_of(lines: [Str]) -> List<Join> {
  var joins = List<Join>()
  for block in lines.chunks_by(line => line.is_blank()) {
    is_unwrapped = block.any(line => line.char_count() > widest_wrapped_line)
    margin = block.map(indent_of).min() else panic("a block has a line")
    for at, line in block {
      // One space is no indent: wrapping leaves it from the two that some put after a sentence.
      is_set_off = is_unwrapped or indent_of(line) > margin + 1
      if at == 0 or line.is_blank() or (is_set_off and ends_sentence(block[at - 1])) {
        joins.push(:new_paragraph)
      } else {
        joins.push(:wrapped(gap_between(block[at - 1], line)))
      }
    }
  }

  joins
}

fn indent_of(line: Str) -> Int {
  line[..line.size - line.trim_start().size].replace("\t", "    ").size
}

fn ends_sentence(line: Str) -> Bool {
  (rest, _) = unicode.split_suffix_where(line, c => c.is_space() or is_closer(c))
  rest.char_list().last() is some('.' | '!' | '?' | ':' | '…' | '—' | '。' | '！' | '？')
}

fn is_closer(c: Char) -> Bool {
  c is '"' | '\'' | '”' | '’' | '»' | ')' | ']' | '*' | '_' | '」'
}

// Lines are also wrapped where there was no space: at a dash that touches a word, and anywhere in
// Chinese or Japanese.
fn gap_between(above: Str, below: Str) -> Gap {
  before = (above.words().last() else panic("the line isn't blank")).char_list()
  after = (below.words().first() else panic("the line isn't blank")).char_list()
  (last, first) = (before[before.size - 1], after[0])
  breaks_at_dash =
    (is_dash(last) and not before.all(is_dash)) or (first == '—' and not after.all(is_dash))
  if breaks_at_dash or is_unspaced(last) or is_unspaced(first) { :either } else { :space }
}

fn is_dash(c: Char) -> Bool { c is '-' | '‐' | '–' | '—' }

// Whether this is a Chinese or Japanese character or punctuation mark.
pub fn is_unspaced(c: Char) -> Bool {
  c is '\u{3000}'..='\u{30ff}' | '\u{3400}'..='\u{9fff}' | '\u{ff00}'..='\u{ff9f}'
}
