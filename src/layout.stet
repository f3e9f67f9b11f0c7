// Finds the lines that are laid out as the start of a paragraph. Some manuscripts have no blank
// lines, and give each paragraph an indent or one long line.
import unicode
import ./paragraphs
import ./sentences
import ./spots { Letters, Spot, Spots }

// No editor wraps text this wide, so a longer line is a whole paragraph that was never wrapped.
pub const widest_wrapped_line = 200

// A seam is where two paragraphs meet with nothing but a line break between them. Once the text is
// wrapped, or loses its indents, only the letters on either side can tell it from any other break.
pub type Seams { unwrapped: Spots = Spots(), indented: Spots = Spots() }

pub fn Seams.new() -> Seams { Seams {} }

pub fn Seams.is_empty(self) -> Bool { @unwrapped.is_empty() and @indented.is_empty() }

pub fn Seams.add(edit self, lines: [Str]) {
  letters = Letters(lines)
  for at, shape in shapes_of(lines) {
    if shape.set_off is not :clearly { continue }
    if shape.cue is :line_of_its_own { @unwrapped.add(letters.spot(at)) }
    if shape.cue is :shared_indent { @indented.add(letters.spot(at)) }
  }
}

// It's doubtful if most of the lines that are set off in its block just continue a sentence.
pub type SetOff = no | doubtfully | clearly

// What other files have shown of where a text's paragraphs start.
pub type Known =
  | seams(Seams)      // at these, and where its own layout says
  | starts(Set<Int>)  // at just these lines, counted from 1

pub fn set_off_lines(lines: [Str], known: Known) -> List<SetOff> {
  match known {
    :seams(seams) => set_off_by_layout(lines, seams)
    :starts(starts) =>
      List.filled_by(lines.size, at => if starts.has(at + 1) { :clearly } else { :no })
  }
}

fn set_off_by_layout(lines: [Str], known: Seams) -> List<SetOff> {
  shapes = shapes_of(lines)
  var set_off = shapes.map(shape => shape.set_off)
  letters = Letters(lines)
  seams = unmarked_seams(known.unwrapped, lines, letters, shapes)
  indented = unmarked_seams(known.indented, lines, letters, shapes)
  if seams.is_empty() and indented.is_empty() { return set_off }

  var first = 0
  for block in lines.chunks_by(line => line.is_blank()) {
    // If only some of a block's lines are indented, those show where its paragraphs start.
    if block.all(line => indent_of(line) == indent_of(block[0])) {
      for at in first + 1..first + block.size {
        if indented.has(at) { set_off[at] = :clearly }
      }
    }

    // Where a line break is all that parts paragraphs, a new one only shows by the short line
    // above.
    are_seams = List.filled_by(block.size, at => at > 0 and seams.has(first + at))
    if are_seams.has(true) {
      by_bytes = deliberate_breaks(block, text => text.size)
      by_chars = deliberate_breaks(block, text => text.char_count())
      for at, is_seam in are_seams {
        if is_seam or (by_bytes[at] and by_chars[at]) { set_off[first + at] = :clearly }
      }
    }

    first += block.size
  }

  set_off
}

// The lines that start at one of these seams. But if the text marks most of them with a blank line
// or an indent, it has joined the rest.
fn unmarked_seams(seams: Spots, lines: [Str], letters: Letters, shapes: [Shape]) -> Set<Int> {
  if seams.is_empty() { return Set() }
  found = List
    .filled_by(lines.size, at => at)
    .filter(at => not lines[at].is_blank() and seams.has(letters.spot(at)))
  are_marked = 2 * found.count(at => shapes[at].cue is :blank_line | :indent) >= found.size
  if are_marked { Set() } else { Set.of(found) }
}

// For each line, whether no wrapping program would have broken the text just above it, since its
// first word would have fit even after two spaces. Some programs leave that much room anyway, which
// shows in the breaks that are inside sentences.
fn deliberate_breaks(block: [Str], width_of: fn(Str) -> Int) -> List<Bool> {
  needed = List.filled_by(
    block.size - 1,
    at => width_of(block[at]) + 2 + width_of(first_word(block[at + 1])),
  )
  var room = block.map(width_of).max() else panic("a block has a line")
  for at, width in needed {
    if sentences.continues_sentence(block[at], block[at + 1]) { room = min(room, width - 1) }
  }

  [false] + needed.map(width => width <= room)
}

// A line break with text on both sides, above `line`. `offset` letters come before it in the text.
pub data Break { line: Int, offset: Size, spot: Spot, is_early: Bool }

pub fn single_breaks(lines: [Str]) -> List<Break> {
  letters = Letters(lines)
  var breaks = List<Break>(), first = 0
  for block in lines.chunks_by(line => line.is_blank()) {
    longest = longest_in(block)
    for at in 1..block.size {
      if block[at].is_blank() { break }
      breaks.push(Break {
        line: first + at + 1,
        offset: letters.starts[first + at],
        spot: letters.spot(first + at),
        is_early: ends_early(block[at - 1], block[at], longest),
      })
    }

    first += block.size
  }

  breaks
}

// A line ends early if the next word would have fit, going by its block's longest line. That's too
// little to show that a break is deliberate.
fn ends_early(above: Str, below: Str, longest: Int) -> Bool {
  above.trim_end().char_count() + 1 + first_word(below).char_count() <= longest
}

fn longest_in(block: [Str]) -> Int {
  block.map(line => line.trim_end().char_count()).max() else panic("a block has a line")
}

fn first_word(line: Str) -> Str {
  unicode.split_prefix_where(
    line.trim_start(),
    c => not c.is_space() and not paragraphs.is_unspaced(c),
  ).0
}

// What sets a line off from the one above. An indent is shared if its whole block has it.
type Cue = nothing | blank_line | indent | shared_indent | line_of_its_own

data Shape { cue: Cue, set_off: SetOff }

fn shapes_of(lines: [Str]) -> List<Shape> {
  has_flush_text = lines.any(line => indent_of(line) <= 1 and sentences.ends_sentence(line))
  lines.chunks_by(line => line.is_blank()).flat_map(block => shapes_in_block(block, has_flush_text))
}

fn shapes_in_block(block: [Str], has_flush_text: Bool) -> List<Shape> {
  cues = cues_in_block(block, has_flush_text)
  cued = List.filled_by(block.size, at => at).filter(at => cues[at] is :indent | :line_of_its_own)
  looks_wrapped =
    2 * cued.count(at => sentences.continues_sentence(block[at - 1], block[at])) > cued.size
  cues.map(cue => Shape {
    cue,
    set_off: if cue is :nothing { :no } else if looks_wrapped { :doubtfully } else { :clearly },
  })
}

fn cues_in_block(block: [Str], has_flush_text: Bool) -> List<Cue> {
  is_unwrapped = block.any(line => line.char_count() > widest_wrapped_line)
  margin = block.map(indent_of).min() else panic("a block has a line")
  starts: Set<Int> = if margin > 1 and not is_unwrapped {
    indented_starts(block, has_flush_text)
  } else {
    Set()
  }

  var cues = List<Cue>(), item_indent: Int? = none
  for at, line in block {
    // A list item's later lines hang under its first word.
    own_indent = indent_after_bullet(line)
    is_hanging =
      own_indent is none and not line.starts_with("\t") and item_indent == indent_of(line)
    if not is_hanging { item_indent = own_indent }

    // One space is no indent: wrapping leaves it from the two that some put after a sentence.
    cues.push(
      if at == 0 or line.is_blank() {
        :blank_line
      } else if indent_of(line) > margin + 1 and not is_hanging {
        :indent
      } else if is_unwrapped {
        :line_of_its_own
      } else if starts.has(at) and not is_hanging {
        :shared_indent
      } else {
        :nothing
      }
    )
  }

  cues
}

// The lines that start a paragraph, in a block where all are indented. It may instead be a wrapped
// quotation, which shows by its breaks in mid-sentence. That's likelier if the file has text that
// isn't indented.
fn indented_starts(block: [Str], has_flush_text: Bool) -> Set<Int> {
  longest = longest_in(block)
  breaks = List.filled_by(block.size - 1, at => at + 1)
  early = Set.of(breaks.filter(at => ends_early(block[at - 1], block[at], longest)))
  starts = Set.of(
    breaks.filter(at => not sentences.seems_wrapped(block[at - 1], block[at], early.has(at)))
  )
  wraps = breaks.size - starts.size
  if has_flush_text and 3 * wraps >= breaks.size { return Set() }
  if 2 * wraps > breaks.size { starts.intersection(early) } else { starts }
}

// Where the first word is, if the line starts with a list's bullet or number.
fn indent_after_bullet(line: Str) -> Int? {
  (bullet, rest) = line.trim_start().cut(' ')
  number = bullet.strip_suffix(".") else bullet.strip_suffix(")")
  if bullet is not "-" | "*" | "+" and number?.to_u64() is none { return none }
  line.size - (try rest).trim_start().size
}

fn indent_of(line: Str) -> Int {
  line[..line.size - line.trim_start().size].replace("\t", "    ").size
}
