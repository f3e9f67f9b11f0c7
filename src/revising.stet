// Writes out the working chapter with the taken paragraphs, and every other byte as it was.
import unicode/wrapping
import ./documents { Document }
import ./layout { widest_wrapped_line }
import ./merging { Piece }
import ./paragraphs
import ./proposing { Decision }
import ./spacing { Separator, Spacing }

// Puts `text` in place of the chapter's bytes from `start` to `end`.
data Splice { start: Size, end: Size, text: Text }

// How a chapter is laid out.
data Style { separator: Separator, ending: Text, margin: Text, width: Int }

pub fn revise(working: Document, variant: Document, decisions: [Decision]) -> Text {
  require working.paragraphs.size > 0

  (mine, theirs) = (Spacing(working), Spacing(variant))
  style = Style {
    separator: mine.usual(),
    ending: mine.line_ending(),
    margin: mine.margin(),
    width: spacing.longest_line(working.contents),
  }

  var splices = List<Splice>()
  for decision in decisions {
    match decision.outcome {
      :edited(at, pieces) => {
        span = mine.spans[at]
        splices.push(Splice {
          start: span.start,
          end: span.end,
          text: spaced_like(mine.body(at), pieces),
        })
      }
      :added(before) => splices.push(
        style.insert(
          style.lay_out(theirs.body(decision.at), decision.paragraph.text()),
          before,
          mine,
        )
      )
      :clashes | :reshapes | :nothing => {}
    }
  }

  splices.sort_by(splice => (splice.start, splice.end))
  revised = apply(splices, working.contents)

  // One very long line makes a wrapped chapter read as if each of its lines were a paragraph.
  added = decisions.count(decision => decision.outcome is :added(_))
  if style.width > widest_wrapped_line
      or paragraphs.split(revised).size <= paragraphs.split(working.contents).size + added {
    return revised
  }

  apply(splices.map(splice => Splice { ..splice, text: style.fold(splice.text) }), working.contents)
}

fn apply(splices: [Splice], text: Str) -> Text {
  var revised = "", done: Size = 0
  for splice in splices {
    revised.add(text[done..splice.start])
    revised.add(splice.text)
    done = splice.end
  }

  revised + text[done..]
}

// A new paragraph keeps the variant's line breaks, since it may be verse, unless the chapter is
// plainly unwrapped.
fn Style.lay_out(self, written: Str, on_one_line: Str) -> Text {
  if @width > widest_wrapped_line { return on_one_line }
  spacing.lines_of(written).map(line => Text(line.trim())).join("{@ending}{@margin}")
}

// It goes next to a neighbor that's set off as usual, so that a wider gap stays beside its heading.
// If there's none, only a blank line is sure to part them.
fn Style.insert(self, body: Str, before: Size, chapter: Spacing) -> Splice {
  fits_above = before > 0 and chapter.is_set_off(before - 1, @separator)
  fits_below = before < chapter.spans.size and chapter.is_set_off(before, @separator)
  breaks = @ending.repeat(max(@separator.line_breaks, if fits_above or fits_below { 1 } else { 2 }))
  if before > 0 and (fits_above or not fits_below) {
    at = chapter.line_end(before - 1)
    Splice { start: at, end: at, text: "{breaks}{@separator.indent}{body}" }
  } else {
    at = chapter.line_start(before)
    Splice { start: at, end: at, text: "{@separator.indent}{body}{breaks}" }
  }
}

// Breaks each line that's too long to pass for a wrapped one.
fn Style.fold(self, text: Str) -> Text {
  lines = text.split_text(@ending).map(line => {
    if @separator.indent.size + line.char_count() <= widest_wrapped_line { return Text(line) }
    words = line.trim_start()
    rows = wrapping.at_spaces(words, F64(@width), word => F64(word.char_count()))
    line[..line.size - words.size] + rows.join("{@ending}{@margin}")
  })

  lines.join(@ending)
}

// Joins the pieces with the white space that the editor's paragraph has in the same places.
fn spaced_like(written: Str, pieces: [Piece]) -> Text {
  var spaces = pieces.map(piece => if piece.gap is :space { " " } else { "" })
  var letters = 0, next = 0
  for run in written.bytes.chunks_by(byte => byte.is_space()) {
    if not run[0].is_space() {
      letters += run.size
      continue
    }

    while next < pieces.size and not (pieces[next].in_mine is some(start) and start >= letters) {
      next += 1
    }

    if next == pieces.size { break }
    space = run.utf8() else panic("white space is ASCII")
    if has_line_break(space) {
      if place_for_break(pieces, next) is some(at) { spaces[at] = space }
    } else if pieces[next].in_mine == letters and spaces[next] == " " {
      spaces[next] = space
    }
  }

  var text = ""
  for at, piece in pieces { text.add("{spaces[at]}{piece.text}") }
  text
}

fn has_line_break(space: Str) -> Bool { space.has('\n') or space.has('\r') }

// A line can't start at this piece if it now touches the one before. Then the break goes before
// what was put in there, or else at the next space.
fn place_for_break(pieces: [Piece], at: Int) -> Int? {
  var earlier = at
  while earlier > 0 {
    if can_break(pieces, earlier) { return earlier }
    earlier -= 1
    if pieces[earlier].in_mine is not none { break }
  }

  if at == 0 { return none }
  for later in at + 1..pieces.size {
    if can_break(pieces, later) { return later }
  }

  none
}

// A dash may be up to three marks, so four pieces reach the word beside it.
fn can_break(pieces: [Piece], at: Int) -> Bool {
  pieces[at].gap is not :nothing
    or paragraphs.may_lack_space(
      merging.text_of(pieces[..at].last_items(4)),
      merging.text_of(pieces[at..].first_items(4)),
    )
}
