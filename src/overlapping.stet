// Measures how much of their text two files share.
import ./documents { Document, Kept }
import ./rereading

// Whether shared paragraphs make up a quarter of the shorter file.
pub fn overlaps(one: Document, other: Document) -> Bool {
  shared = shared_length(one, other)
  shared > 0 and 4 * shared >= min(length(one), length(other))
}

// Whether the two overlap, however `file` is wrapped.
pub fn resembles(file: Frozen<Document>, other: Frozen<Document>) -> Bool {
  overlaps(file, other)
    or overlaps(rereading.against(file, Kept { working: other, originals: [] }), other)
}

// Whether shared paragraphs make up most of both files. So a chapter isn't a variant of its book.
pub fn is_mostly(one: Document, other: Document) -> Bool {
  longer = max(length(one), length(other))
  2 * min(length(one), length(other)) > longer and 2 * shared_length(one, other) > longer
}

// How much of `one` is in paragraphs that `other` has too, with or without edits.
fn shared_length(one: Document, other: Document) -> Int {
  var shared = 0
  for at, paragraph in one.paragraphs {
    if other.has(paragraph) or one.counterpart(at, other, near: at) is not none {
      shared += paragraph.letters.size
    }
  }

  shared
}

pub fn length(file: Document) -> Int { file.paragraphs.sum(paragraph => paragraph.letters.size) }
