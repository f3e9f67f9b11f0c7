// Marks a variant's own edits inside one paragraph, as [-taken out-] and {+put in+}.
import diff
import unicode
import ./paragraphs { Paragraph }

// A change that puts `added`, from `start` to `end` of the variant, in place of `removed`.
data Hunk { start: Size, end: Size, added: Text, start_in_base: Size, removed: Text }

// Whether these changes to one base are the same, or `part` replaces some of the same words.
fn Hunk.includes(self, part: Hunk) -> Bool {
  offset = part.start_in_base - @start_in_base
  if not (0 <= offset <= @removed.size - part.removed.size) { return false }
  if part.removed == @removed { return part.added == @added }
  @added.contains(part.added) and part.added.words().count() == part.removed.words().count()
}

// Whether two changes give the same text from nearby places, as " very" and "very " may.
fn Hunk.slides_to(self, later: Hunk, base: [u8]) -> Bool {
  (start, offset) = (@start_in_base, later.start_in_base - @start_in_base)
  end = start + @removed.size
  (@removed.size, @added.size) == (later.removed.size, later.added.size)
    and 0 < offset <= max(@removed.size, @added.size)
    and concat([@added, base[end..end + offset]])
      == concat([base[start..start + offset], later.added])
}

// A paragraph on one line. `breaks` has the places in `text` where it was wrapped, if that may or
// may not stand for a space.
pub data Line { text: Text, breaks: Set<Size> = Set() }

pub fn Line.new(paragraph: Paragraph) -> Line {
  var breaks = Set<Size>(), spaces: Size = 0
  for at, gap in paragraph.gaps {
    if gap is :space { spaces += 1 }
    if gap is :either { breaks.add(at + spaces) }
  }

  Line { text: paragraph.text(), breaks }
}

pub type Span = same(Text) | taken_out(Text) | put_in(Text)

// The text as it reads with the marked edits made.
pub spec fn wording_of(spans: [Span]) -> [u8] {
  spans.flat_map(span => match span {
    :same(text) | :put_in(text) => text.bytes
    :taken_out(_) => []
  })
}

// Marks where `variant` differs from `base`, except where it just agrees with `other`. So a change
// that the working chapter made to the original isn't shown as the variant's.
pub fn compare(variant: Line, base: Line, other: Line?) -> List<Span> {
  claim wording_of(result) == variant.text.bytes

  var own = hunks(base, variant)
  if other is some(line) {
    // Two diffs may take out different copies of a doubled word. So it isn't enough that the
    // variant seems to agree with `other` at a hunk: `other` has to make that change too.
    (from_other, to_other) = (hunks(line, variant), hunks(base, line))
    own.retain(hunk => {
      from_other.any(near => near.start <= hunk.end and hunk.start <= near.end)
        or not to_other.any(theirs => {
          theirs.includes(hunk)
            or theirs.slides_to(hunk, base.text)
            or hunk.slides_to(theirs, base.text)
        })
    })
  }

  text = variant.text
  var spans = List<Span>(), done: Size = 0
  for hunk in own {
    invariant done <= text.size and wording_of(spans) == text.bytes[..done]

    spans.push(:same(text[done..hunk.start]))
    if not hunk.removed.is_empty() { spans.push(:taken_out(hunk.removed)) }
    if hunk.start != hunk.end { spans.push(:put_in(text[hunk.start..hunk.end])) }
    done = hunk.end
  }

  if done != text.size { spans.push(:same(text[done..])) }
  spans
}

pub fn show(spans: [Span]) -> Text {
  shown = List.filled_by(spans.size, at => match spans[at] {
    :same(text) => text
    :taken_out(text) => "[-{visible(text, accents: only_recodes(spans[at..]))}-]"
    :put_in(text) => "\{+{visible(text, accents: at > 0 and only_recodes(spans[at - 1..]))}+}"
  })

  shown.join("")
}

// Whether these start with a change whose two sides differ only in how their accents are encoded.
fn only_recodes(spans: [Span]) -> Bool {
  spans is [:taken_out(before), :put_in(after), ..] and unicode.nfd(before) == unicode.nfd(after)
}

fn hunks(base: Line, variant: Line) -> List<Hunk> {
  var found = List<Hunk>(), at: Size = 0, at_in_base: Size = 0
  for run in diff.words(base.text, variant.text).chunks_by(segment => segment.kind is :same) {
    var hunk = Hunk { start: at, end: at, added: "", start_in_base: at_in_base, removed: "" }
    for segment in run {
      if segment.kind is :removed {
        hunk.removed.add(segment.text)
      } else {
        hunk.added.add(segment.text)
        hunk.end += segment.text.size
      }
    }

    at = hunk.end
    if run[0].kind is :same {
      at_in_base += hunk.end - hunk.start
      continue
    }

    is_wrapping = match (hunk.removed[..], hunk.added[..]) {
      (" ", "") => variant.breaks.has(hunk.start)
      ("", " ") => base.breaks.has(at_in_base)
      else => false
    }

    at_in_base += hunk.removed.size
    if not is_wrapping { found.push(hunk) }
  }

  found
}

// Spells out what a reader couldn't see, such as a no-break space or a soft hyphen. With
// `accents`, that includes each separate accent.
fn visible(text: Str, accents: Bool) -> Text {
  var shown = ""
  for c in text.chars {
    if (c.is_space() and c != ' ')
        or c.is_unsafe_to_print()
        or unicode.is_default_ignorable(c)
        or (accents and is_accent(c)) {
      shown.add("<U+{Int(c).hex(4).upper_ascii()}>")
    } else {
      shown.push_char(c)
    }
  }

  shown
}

fn is_accent(c: Char) -> Bool {
  unicode.category(c) is :nonspacing_mark | :spacing_mark | :enclosing_mark
}
