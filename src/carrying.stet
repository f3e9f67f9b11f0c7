// Carries a variant's edit to one paragraph over to the editor's version, unless it's already in.
// `base` is the original's paragraph, `mine` is the editor's and `theirs` is the variant's.
//
// A merge alone can't always tell. Say that the editor cut "old" from "the old boat", and the
// variant has "the old red boat". A take gives "the red boat", where "red" passes for the editor's
// replacement of "old". A second merge would then clash, or add "red" again.
import ./aligning
import ./merging { Piece, merge, text_of }
import ./paragraphs { Paragraph }
import ./tokens

// `changed` always differs from the editor's paragraph.
pub type Carried = changed(List<Piece>) | already_in | clashes

// An edit also clashes if it wouldn't be recognized once it's in, as can happen where a word is
// repeated. Otherwise each take would make it again.
pub fn carry_over(base: Paragraph, mine: Paragraph, theirs: Paragraph) -> Carried {
  carried = attempt(base, mine, theirs)
  is_unrecognized = carried is :changed(pieces)
    and text_of(pieces) != theirs.text()
    and attempt(base, paragraph_of(pieces), theirs) is :changed(_)
  if is_unrecognized { :clashes } else { carried }
}

fn attempt(base: Paragraph, mine: Paragraph, theirs: Paragraph) -> Carried {
  pieces = merge(base, mine, theirs) else {
    // A word that the variant added may be clashing with itself.
    is_in = word_count(theirs) > word_count(base) and can_be_redone(base, mine, theirs)
    return if is_in { :already_in } else { :clashes }
  }

  text = text_of(pieces)
  if text == mine.text() { return :already_in }
  if text == theirs.text() { return :changed(pieces) }

  merged = paragraph_of(pieces)
  match direction(mine, merged, theirs) {
    :toward => :changed(pieces)

    // The merge added words that the editor's paragraph already has, so it can't be used.
    :away if word_count(merged) > word_count(mine) => if builds_on(base, mine, theirs) {
      :already_in
    } else {
      :clashes
    }
    :away | :mixed => if can_be_redone(base, mine, theirs) { :already_in } else { :changed(pieces) }
  }
}

// Where a merge's changes take the editor's paragraph. An edit that's made for the first time
// usually takes it toward the variant's.
type Direction =
  | toward  // each change removes a difference from the variant's
  | away    // each one adds a difference
  | mixed

fn direction(mine: Paragraph, merged: Paragraph, theirs: Paragraph) -> Direction {
  changes = difference(mine, merged)
  (before, after) = (difference(mine, theirs), difference(merged, theirs))
  if after == before - changes {
    :toward
  } else if after == before + changes {
    :away
  } else {
    :mixed
  }
}

// Whether the editor's changes are just the variant's, and then some more.
fn builds_on(base: Paragraph, mine: Paragraph, theirs: Paragraph) -> Bool {
  difference(base, mine) == difference(base, theirs) + difference(mine, theirs)
}

// Whether undoing the variant's changes in `mine`, and then making them, gives `mine` again.
fn can_be_redone(base: Paragraph, mine: Paragraph, theirs: Paragraph) -> Bool {
  merge(theirs, mine, base) is some(undone)
    and merge(base, paragraph_of(undone), theirs) is some(redone)
    and text_of(redone) == mine.text()
}

fn paragraph_of(pieces: [Piece]) -> Paragraph { paragraphs.split(text_of(pieces))[0] }

fn word_count(paragraph: Paragraph) -> Int { tokens.split(paragraph).count(token => token.is_word) }

fn difference(one: Paragraph, other: Paragraph) -> Int {
  aligning.difference(tokens.split(one), tokens.split(other))
}
