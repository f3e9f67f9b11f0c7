// Merges the editor's and a variant's changes to one paragraph, word by word and mark by mark. It
// knows nothing of earlier takes, so a take goes through `carrying.carry_over`.
import ./aligning { Column }
import ./paragraphs { Gap, Paragraph }
import ./tokens { Token }

// A word or mark of the result, and the gap before it. `in_mine` is where it, or the one that it
// replaces, starts among the letters of the editor's paragraph.
pub data Piece { text: Text, gap: Gap, in_mine: Size? }

// The pieces on one line.
pub fn text_of(pieces: [Piece]) -> Text {
  var text = ""
  for piece in pieces {
    if piece.gap is :space { text.push(' ') }
    text.add(piece.text)
  }

  text
}

// Returns none if the two clash, or would leave nothing of the paragraph between them.
pub fn merge(base: Paragraph, mine: Paragraph, theirs: Paragraph) -> List<Piece>? {
  lined_up = try aligning.columns(tokens.split(base), tokens.split(mine), tokens.split(theirs))
  columns = try settle_additions(lined_up)
  var pieces = List<Piece>(), previous: Choice? = none
  for at, chosen in try choose(columns) {
    token = chosen else continue
    choice = Choice { column: columns[at], token }
    gap: Gap = if previous is some(left) { try gap_between(left, choice) } else { :nothing }
    pieces.push(Piece { text: token.text, gap, in_mine: columns[at].mine?.start })
    previous = choice
  }

  if pieces.is_empty() { none } else { pieces }
}

// Picks what stands in each column, which may be nothing.
fn choose(columns: [Column]) -> List<Token?>? {
  // A change that either side made is in the result, and where neither made one there's none.
  claim if result is some(chosen) {
    chosen.size == columns.size and every at, column in columns {
      (column.mine?.text == column.base?.text or chosen[at]?.text == column.mine?.text)
        and (column.theirs?.text == column.base?.text or chosen[at]?.text == column.theirs?.text)
        and (column.mine?.text != column.theirs?.text or chosen[at]?.text == column.mine?.text)
    }
  }

  claim (result is none) == any column in columns {
    column.mine?.text != column.base?.text
      and column.theirs?.text != column.base?.text
      and column.mine?.text != column.theirs?.text
  }

  if columns.any(column => Side.mine.alone_changed(column) and Side.theirs.alone_changed(column)) {
    return none
  }

  columns.map(column => if Side.theirs.alone_changed(column) { column.theirs } else { column.mine })
}

type Side = mine | theirs

fn Side.other(self) -> Side {
  if self is :mine { :theirs } else { :mine }
}

fn Side.token(self, column: Column) -> Token? {
  if self is :mine { column.mine } else { column.theirs }
}

// Whether this side made a change here that the other didn't make too.
fn Side.alone_changed(self, column: Column) -> Bool {
  @token(column)?.text != column.base?.text and column.mine?.text != column.theirs?.text
}

// Whether this side alone put another word here, and not just another spelling.
fn Side.reworded(self, column: Column?) -> Bool {
  column is some(found)
    and @alone_changed(found)
    and (found.base, @token(found)) is (some(before), some(after))
    and before.is_word
    and after.is_word
    and not before.is_like(after)
}

// Whether this side alone took out the text around the place between these two.
fn Side.removed_around(self, left: Column?, right: Column?) -> Bool {
  (some(one), some(two)) = (left, right) else return false
  removed = [one, two].filter(column => @token(column) is none)
  @alone_changed(one)
    and @alone_changed(two)
    and (removed.size == 2 or removed.any(column => column.base?.is_word == true))
}

// Returns none if the two put different things in one place, or one added to text that's gone.
fn settle_additions(columns: [Column]) -> List<Column>? {
  var settled = List<Column>(), start = 0
  for run in columns.chunks_by(column => column.base is none) {
    if run[0].base is none {
      settled.append(try settle_place(run, columns.get(start - 1), columns.get(start + run.size)))
    } else {
      settled.extend(run)
    }

    start += run.size
  }

  settled
}

// `added` is all that the two put between `left` and `right`.
fn settle_place(added: [Column], left: Column?, right: Column?) -> List<Column>? {
  if added.all(is_agreed) { return copy added }

  // If both replaced the word on either side, the rest of that replacement isn't an addition.
  var rest = added
  while is_replaced_by_both(left) and is_agreed(rest[0]) { rest = rest[1..] }
  while is_replaced_by_both(right) and is_agreed(rest[rest.size - 1]) {
    rest = rest[..rest.size - 1]
  }

  for side in Side.all {
    if rest.all(column => side.token(column) is none) {
      return if side.removed_around(left, right) { none } else { copy added }
    }
  }

  Side.all.filter_map(side => side.beside_phrase(added, left, right)).first()
}

fn is_agreed(column: Column) -> Bool { column.mine?.text == column.theirs?.text }

fn is_replaced_by_both(column: Column?) -> Bool {
  column is some(found) and is_agreed(found) and found.mine?.text != found.base?.text
}

// If this side put several words in place of one, they're a single change. What the other added
// goes beside them, as "old ship" and "boat," make "old ship," from "boat".
fn Side.beside_phrase(self, added: [Column], left: Column?, right: Column?) -> List<Column>? {
  (phrase, others) = (@own_additions(added), @other().own_additions(added))
  words = phrase.filter_map(column => @token(column))
  agreed = added.filter(is_agreed)
  if not words.all(word => word.is_word)
      or others.any(column => words.any(word => @other().token(column)?.text == word.text))
      or not (agreed.is_empty() or others.is_empty()) {
    return none
  }

  if @reworded(left) and added.last_items(agreed.size) == agreed { return phrase + agreed + others }
  if @reworded(right) and added.first_items(agreed.size) == agreed {
    return others + agreed + phrase
  }

  none
}

fn Side.own_additions(self, added: [Column]) -> List<Column> {
  added.filter(column => @alone_changed(column)).map(column => match self {
    :mine => Column { ..column, theirs: none }
    :theirs => Column { ..column, mine: none }
  })
}

data Choice { column: Column, token: Token }

// Spacing belongs to the marks, since a word may have a new neighbor from either side. Returns none
// if both put in the same mark, but spaced it differently.
fn gap_between(left: Choice, right: Choice) -> Gap? {
  are_neighbors = Side.all.map(side => {
    (side.token(left.column), side.token(right.column)) is (some(one), some(next))
      and one.start + one.text.size == next.start
  })

  is_untouched = are_neighbors[Int(Side.mine)]
    and not Side.theirs.alone_changed(left.column)
    and not Side.theirs.alone_changed(right.column)
  var wanted = List<Gap?>()
  for (mark, gaps) in [(left, gaps_after(left.column)), (right, gaps_before(right.column))] {
    if mark.token.is_word { continue }
    is_new_in_both = is_agreed(mark.column) and mark.column.base?.text != mark.token.text
    if is_new_in_both and not are_neighbors.has(false) and differ(gaps.mine, gaps.theirs) {
      return none
    }

    wanted.push(gaps.merged(is_untouched))
  }

  if wanted.has(:nothing) { :nothing } else if wanted.has(:either) { :either } else { :space }
}

// The gap on one side of a mark, in each version that has something in its column.
data Gaps { base: Gap?, mine: Gap?, theirs: Gap? }

fn gaps_before(column: Column) -> Gaps {
  Gaps { base: column.base?.before, mine: column.mine?.before, theirs: column.theirs?.before }
}

fn gaps_after(column: Column) -> Gaps {
  Gaps { base: column.base?.after, mine: column.mine?.after, theirs: column.theirs?.after }
}

// If neither side surely changed it, it's the editor's, unless the variant changed what's beside
// it.
fn Gaps.merged(self, is_untouched: Bool) -> Gap? {
  is_mine = differ(@base, @mine) or (is_untouched and not differ(@base, @theirs))
  if is_mine { @mine } else { @theirs else @mine }
}

fn differ(one: Gap?, other: Gap?) -> Bool {
  (one, other) is (some(:nothing), some(:space)) | (some(:space), some(:nothing))
}
