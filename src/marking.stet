// Marks a variant's own edits inside one paragraph, as [-taken out-] and {+put in+}.
import diff
import unicode

// A change that leaves the bytes from `start` to `end` of the variant in place of `removed`.
data Hunk { start: Size, end: Size, removed: Text }

pub type Span = same(Text) | taken_out(Text) | put_in(Text)

// The text as it reads with the marked edits made.
pub spec fn wording_of(spans: [Span]) -> [u8] {
  spans.flat_map(span => match span {
    :same(text) | :put_in(text) => text.bytes
    :taken_out(_) => []
  })
}

// Marks where `variant` differs from `base`, except where it just agrees with `other`. So a change
// that the working chapter made to the original isn't shown as the variant's.
pub fn compare(variant: Str, base: Str, other: Text?) -> List<Span> {
  claim wording_of(result) == variant.bytes

  var own = hunks(base, variant)
  if other is some(text) {
    theirs = hunks(text, variant)
    own.retain(hunk => theirs.any(near => near.start <= hunk.end and hunk.start <= near.end))
  }

  var spans = List<Span>(), done: Size = 0
  for hunk in own {
    invariant done <= variant.size and wording_of(spans) == variant.bytes[..done]

    spans.push(:same(variant[done..hunk.start]))
    if not hunk.removed.is_empty() { spans.push(:taken_out(hunk.removed)) }
    if hunk.start != hunk.end { spans.push(:put_in(variant[hunk.start..hunk.end])) }
    done = hunk.end
  }

  if done != variant.size { spans.push(:same(variant[done..])) }
  spans
}

pub fn show(spans: [Span]) -> Text {
  shown = spans.map(span => match span {
    :same(text) => text
    :taken_out(text) => "[-{visible(text)}-]"
    :put_in(text) => "\{+{visible(text)}+}"
  })

  shown.join("")
}

fn hunks(base: Str, variant: Str) -> List<Hunk> {
  var found = List<Hunk>(), at: Size = 0
  for run in diff.words(base, variant).chunks_by(segment => segment.kind is :same) {
    var hunk = Hunk { start: at, end: at, removed: "" }
    for segment in run {
      if segment.kind is :removed {
        hunk.removed.add(segment.text)
      } else {
        hunk.end += segment.text.size
      }
    }

    at = hunk.end
    if run[0].kind is not :same { found.push(hunk) }
  }

  found
}

// Spells out what a reader couldn't see, such as a no-break space or a soft hyphen.
fn visible(text: Str) -> Text {
  var shown = ""
  for c in text.chars {
    if (c.is_space() and c != ' ') or c.is_unsafe_to_print() or unicode.is_default_ignorable(c) {
      shown.add("<U+{Int(c).hex(4).upper_ascii()}>")
    } else {
      shown.push_char(c)
    }
  }

  shown
}
