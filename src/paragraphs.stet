// Splits a manuscript into paragraphs, in a form that doesn't depend on how its lines are wrapped.
part proofs/paragraphs

import ./layout { Break, Known, Seams }
import ./sentences { continues_sentence, ends_sentence, is_sentence_end, starts_in_lower_case }

// What comes before a letter. `either` is a line break that may or may not stand for a space, such
// as the one after the hyphen in "well-known" or in "pre- and post-war".
pub type Gap = nothing | space | either

// `letters` is every byte but white space, so it includes punctuation. Each has its gap in `gaps`.
pub type Paragraph {
  pub readonly line: Int,
  pub readonly letters: List<u8>,
  pub readonly gaps: List<Gap>,
}
  claim @gaps.size == @letters.size > 0 and @gaps[0] is :nothing

// How a line, or a letter, is joined to the text before it.
type Join = new_paragraph | wrapped(Gap)

table can_be_same(one: Gap, other: Gap) -> Bool {
  :nothing | :space   => false
  :space   | :nothing => false
  _        | _        => true
}

// Every letter and punctuation mark matches, and neither has a space where the other has none.
pub spec fn same_wording(one: Paragraph, other: Paragraph) -> Bool {
  one.letters == other.letters and every at in 0..one.gaps.size {
    one.gaps[at] == other.gaps[at] or one.gaps[at] is :either or other.gaps[at] is :either
  }
}

// Whether the two differ in nothing but wrapping and the width of their spaces.
pub fn Paragraph.reads_as(self, other: Paragraph) -> Bool {
  claim result == same_wording(self, other)

  if @letters != other.letters { return false }
  for at, gap in @gaps {
    if not can_be_same(gap, other.gaps[at]) { return false }
  }

  true
}

// The first `count` letters, with a space wherever there's surely one.
pub spec fn spelled(paragraph: Paragraph, count: Int) -> [u8] {
  if not (0 < count <= paragraph.letters.size) { return [] }
  letter = paragraph.letters[count - 1]
  spelled(paragraph, count - 1)
    + if paragraph.gaps[count - 1] is :space { [' ', letter] } else { [letter] }
}

// The paragraph on one line.
pub fn Paragraph.text(self) -> Text {
  claim result.bytes == spelled(self, @letters.size)

  var bytes = List<u8>()
  for at, letter in @letters {
    if @gaps[at] is :space { bytes.push(' ') }
    bytes.push(letter)
  }

  bytes.into_text() else panic("a paragraph is only split at ASCII white space")
}

// The characters that start between these two places in its letters, if there are any.
pub fn Paragraph.excerpt(self, from: Int, to: Int) -> Paragraph? {
  var start = max(from, 0), end = min(to, @letters.size)
  while start < end and is_inside_character(@letters[start]) { start += 1 }
  if start >= end { return none }
  while end < @letters.size and is_inside_character(@letters[end]) { end += 1 }
  Paragraph {
    line: @line,
    letters: @letters[start..end],
    gaps: [Gap.nothing] + @gaps[start + 1..end],
  }
}

fn is_inside_character(byte: u8) -> Bool { byte is 0x80..=0xbf }

pub spec fn all_letters(found: [Paragraph]) -> [u8] {
  found.flat_map(paragraph => paragraph.letters)
}

spec fn is_white_space(byte: u8) -> Bool { byte is ' ' | '\t' | '\n' | '\r' | 12 }

pub spec fn without_white_space(text: [u8]) -> [u8] {
  text.filter(byte => not is_white_space(byte))
}

// How each letter of these paragraphs is joined to the one before.
spec fn all_joins(found: [Paragraph]) -> [Join] {
  found.flat_map(paragraph => as_joins(paragraph.gaps))
}

spec fn as_joins(gaps: [Gap]) -> [Join] {
  if gaps.size == 0 {
    []
  } else {
    [Join.new_paragraph] + gaps[1..].map(gap => Join.wrapped(gap))
  }
}

// How a letter is joined if it comes after this start of a line. Only a line's first letter can
// begin a paragraph. Any other has a space before it just if the line has white space there.
spec fn join_after(start: [u8], first: Join) -> Join {
  if without_white_space(start).size == 0 {
    first
  } else if is_white_space(start[start.size - 1]) {
    :wrapped(:space)
  } else {
    :wrapped(:nothing)
  }
}

spec fn joins_in_line(line: [u8], first: Join) -> [Join] {
  last = line.last() else return []
  start = line[..line.size - 1]
  joins_in_line(start, first) + if is_white_space(last) { [] } else { [join_after(start, first)] }
}

// The joins in the first `count` lines, given how each line is joined.
spec fn joins_in_lines(lines: [Str], firsts: [Join], count: Int) -> [Join] {
  if count <= 0 or count > lines.size or count > firsts.size { return [] }
  joins_in_lines(lines, firsts, count - 1) + joins_in_line(lines[count - 1], firsts[count - 1])
}

// What a line break may stand for. A blank line always parts paragraphs, and a sentence that goes
// on in lower case is never parted. Any other break is a space, unless text can be wrapped there
// without one.
spec fn are_allowed(lines: [Str], firsts: [Join]) -> Bool {
  firsts.size == lines.size and every at in 0..lines.size { is_allowed(lines, at, firsts[at]) }
}

spec fn is_allowed(lines: [Str], at: Int, first: Join) -> Bool {
  if not (0 < at < lines.size) or lines[at - 1].is_blank() or lines[at].is_blank() {
    return first is :new_paragraph
  }

  match first {
    :new_paragraph =>
      is_sentence_end(lines[at - 1].chars.remaining()) or not starts_in_lower_case(lines[at])
    :wrapped(:nothing) => false
    :wrapped(gap) => gap is :space or is_at_dash_or_unspaced(lines[at - 1], lines[at])
  }
}

// `known` has the places where other files show that a paragraph starts.
pub fn split(text: Str, known: Known = :seams(Seams())) -> List<Paragraph> {
  // Nothing but white space is left out, so no edit can hide from the comparison.
  claim all_letters(result) == without_white_space(text.bytes)

  // Nor can one hide in the gaps, or in where paragraphs begin.
  claim if with_line_feeds(text) returns unified and lines_of(unified) returns lines {
    any firsts: List<Join> {
      are_allowed(lines, firsts) and all_joins(result) == joins_in_lines(lines, firsts, lines.size)
    }
  }

  unified = with_line_feeds(text)
  split_lines(lines_of(unified), known)
}

pub fn add_seams(text: Str, edit seams: Seams) {
  unified = with_line_feeds(text)
  seams.add(lines_of(unified))
}

pub fn single_breaks(text: Str) -> List<Break> {
  unified = with_line_feeds(text)
  layout.single_breaks(lines_of(unified))
}

pub fn with_line_feeds(text: Str) -> Text {
  claim result.bytes == text.bytes.replace("\r\n", "\n").replace("\r", "\n")
  claim without_white_space(result.bytes) == without_white_space(text.bytes)

  proof replace_keeps_letters(text.bytes.replace("\r\n", "\n"), "\r")
  text.replace("\r\n", "\n").replace("\r", "\n")
}

spec fn letters_in(lines: [Str]) -> [u8] { lines.flat_map(line => without_white_space(line)) }

fn lines_of(text: Str) -> List<Str> {
  claim result.map(line => line.bytes) == text.bytes.parts('\n')
  claim letters_in(result) == without_white_space(text.bytes)

  proof parts_keep_letters(text.bytes)
  text.split('\n').list()
}

fn split_lines(lines: [Str], known: Known) -> List<Paragraph> {
  claim all_letters(result) == letters_in(lines)
  claim any firsts: List<Join> {
    are_allowed(lines, firsts) and all_joins(result) == joins_in_lines(lines, firsts, lines.size)
  }

  joins = joins_of(lines, known)
  var found = List<Paragraph>(), letters = List<u8>(), gaps = List<Gap>(), first_line = 1
  for index, line in lines {
    invariant gaps.size == letters.size and (gaps.size == 0 or gaps[0] is :nothing)
    invariant all_letters(found) + letters == letters_in(lines[..index])
    invariant all_joins(found) + as_joins(gaps) == joins_in_lines(lines, joins, index)
    invariant letters.size > 0 or index == 0 or without_white_space(lines[index - 1]).size == 0

    var join = joins[index]
    prove letters.size > 0 or join is :new_paragraph by {
      if letters.size == 0 and index > 0 { white_space_is_blank(lines[index - 1]) }
    }

    for at, byte in line.bytes {
      invariant gaps.size == letters.size and (gaps.size == 0 or gaps[0] is :nothing)
      invariant all_letters(found) + letters
        == letters_in(lines[..index]) + without_white_space(line.bytes[..at])
      invariant all_joins(found) + as_joins(gaps)
        == joins_in_lines(lines, joins, index) + joins_in_line(line.bytes[..at], joins[index])
      invariant join == join_after(line.bytes[..at], joins[index])
      invariant letters.size > 0
        or (join is :new_paragraph and without_white_space(line.bytes[..at]).size == 0)

      if byte.is_space() {
        if join is :wrapped(:nothing) { join = :wrapped(:space) }
        continue
      }

      if join is :new_paragraph {
        if not letters.is_empty() { found.push(Paragraph { line: first_line, letters, gaps }) }
        (first_line, letters, gaps) = (index + 1, [], [])
      }

      letters.push(byte)
      gaps.push(if join is :wrapped(gap) { gap } else { :nothing })
      join = :wrapped(:nothing)
    }
  }

  if not letters.is_empty() { found.push(Paragraph { line: first_line, letters, gaps }) }
  found
}

// Returns a Join for each line. Blank lines always part paragraphs. A line that's set off in some
// other way starts one too, unless it seems to go on with a sentence.
fn joins_of(lines: [Str], known: Known) -> List<Join> {
  claim are_allowed(lines, result)

  set_off = layout.set_off_lines(lines, known)
  var joins = List<Join>()
  for at, line in lines {
    if at == 0
        or line.is_blank()
        or lines[at - 1].is_blank()
        or (set_off[at] is :clearly and not continues_sentence(lines[at - 1], line))
        or (set_off[at] is :doubtfully and ends_sentence(lines[at - 1])) {
      joins.push(:new_paragraph)
    } else {
      joins.push(:wrapped(if may_lack_space(lines[at - 1], line) { :either } else { :space }))
    }
  }

  joins
}

spec fn is_at_dash_or_unspaced(above: Str, below: Str) -> Bool {
  if above.trim_end().chars.remaining().last() is some(last) {
    if is_dash(last) or is_unspaced(last) { return true }
  }

  below.trim_start().starts_with("--")
    or (below.trim_start().chars.remaining().first() is some(first)
      and (first == '—' or is_unspaced(first)))
}

// Lines are also wrapped where there was no space: at a dash that touches a word, and anywhere in
// Chinese or Japanese.
pub fn may_lack_space(above: Str, below: Str) -> Bool {
  claim if result { is_at_dash_or_unspaced(above, below) }

  last = above.trim_end().char_list().last() else panic("the line isn't blank")
  first = below.trim_start().char_list().first() else panic("the line isn't blank")
  starts_with_dash = first == '—' or below.trim_start().starts_with("--")
  breaks_at_dash = (is_dash(last) and has_more_than_dashes(above.words().last()))
    or (starts_with_dash and has_more_than_dashes(below.words().first()))
  breaks_at_dash or is_unspaced(last) or is_unspaced(first)
}

fn has_more_than_dashes(word: Str?) -> Bool {
  word is some(text) and not text.char_list().all(is_dash)
}

fn is_dash(c: Char) -> Bool { c is '-' | '‐' | '–' | '—' }

// Whether this is a Chinese or Japanese character or punctuation mark.
pub fn is_unspaced(c: Char) -> Bool {
  c is '\u{3000}'..='\u{30ff}' | '\u{3400}'..='\u{9fff}' | '\u{ff00}'..='\u{ff9f}'
}
