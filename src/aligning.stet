// Lines up three versions of a paragraph, word by word: the original's, the editor's and a
// variant's.
import diff
import ./tokens { Token }

// What each version has in one place. `base` is the original, and `mine` the working chapter.
pub data Column { base: Token?, mine: Token?, theirs: Token? }

// The search takes a step for each three tokens, so this allows about 100 in each version.
const most_steps = 1_000_000

// Returns none if both sides changed a stretch that's too long to search, with nothing in it that
// all three share.
pub fn columns(base: [Token], mine: [Token], theirs: [Token]) -> List<Column>? {
  around_shared(base, mine, theirs, token => (token.text, token.context.host), stretch)
}

// A token's text, and its host if that has to match too.
type Label = (Text, u32)

// Lines up the tokens that all three share, going by `label_of`, and leaves the rest to `fill`.
fn around_shared(
  base: [Token],
  mine: [Token],
  theirs: [Token],
  label_of: fn(Token) -> Label,
  fill: fn([Token], [Token], [Token]) -> List<Column>?,
) -> List<Column>? {
  labels = [base, mine, theirs].map(run => run.map(label_of))
  (in_mine, in_theirs, across) =
    (matches(labels[0], labels[1]), matches(labels[0], labels[2]), matches(labels[1], labels[2]))
  var found = List<Column>(), done = (0, 0, 0)
  for b, token in base {
    // Two diffs may pick different copies of a repeated word, so the third has to agree with them.
    (some(m), some(t)) = (in_mine[b], in_theirs[b]) else continue
    if across[m] != t { continue }
    found.append(try fill(base[done.0..b], mine[done.1..m], theirs[done.2..t]))
    found.push(Column { base: token, mine: mine[m], theirs: theirs[t] })
    done = (b + 1, m + 1, t + 1)
  }

  found.append(try fill(base[done.0..], mine[done.1..], theirs[done.2..]))
  found
}

fn texts(run: [Token]) -> List<Str> { run.map(token => token.text) }

// Where each item of `from` is in `to`, if it's still there.
fn matches(from: [Label], to: [Label]) -> List<Size?> {
  var places = List<Size?>.filled(from.size, none)
  for item in diff.items(from, to) {
    if item is :same(before, after) { places[before] = after }
  }

  places
}

// How many tokens either has that the other lacks.
pub fn difference(one: [Token], other: [Token]) -> Int {
  diff.items(one.map(token => Text(token.text)), other.map(token => Text(token.text)))
    .count(item => item is not :same(_, _))
}

fn side_by_side(base: [Token], mine: [Token], theirs: [Token]) -> List<Column>? {
  List.filled_by(max(base.size, max(mine.size, theirs.size)), at => {
    Column { base: base.get(at), mine: mine.get(at), theirs: theirs.get(at) }
  })
}

// Lines up what's between two tokens that all three share.
fn stretch(base: [Token], mine: [Token], theirs: [Token]) -> List<Column>? {
  if [base, mine, theirs].all(run => run.is_empty()) { return List<Column>() }

  // If two are the same, the wording doesn't depend on how they're lined up.
  if texts(base) == texts(mine) or texts(base) == texts(theirs) or texts(mine) == texts(theirs) {
    return around_shared(base, mine, theirs, token => (token.text, 0), side_by_side)
  }

  if (base.size + 1) * (mine.size + 1) > most_steps / (theirs.size + 1) { return none }
  cheapest(base, mine, theirs)
}

// How many tokens a column takes from each version.
type Shape = (Int, Int, Int)

const shapes: List<Shape> = [
  (1, 1, 1),
  (1, 1, 0),
  (1, 0, 1),
  (0, 1, 1),
  (1, 0, 0),
  (0, 1, 0),
  (0, 0, 1),
]

// Finds the columns that differ least, as an edit distance does for two texts. All three are
// compared at once, so that a change that both sides made is lined up with itself.
fn cheapest(base: [Token], mine: [Token], theirs: [Token]) -> List<Column> {
  row = theirs.size + 1
  plane = (mine.size + 1) * row

  // For the first b, m and t tokens, this has the least cost and the shape of the last column.
  var best = List<(Int, Shape)>()
  for b in 0..=base.size {
    for m in 0..=mine.size {
      for t in 0..=theirs.size {
        ways = shapes.filter(shape => shape.0 <= b and shape.1 <= m and shape.2 <= t).map(shape => {
          earlier = best[best.size - shape.0 * plane - shape.1 * row - shape.2].0
          (earlier + last_column(base[..b], mine[..m], theirs[..t], shape).cost(), shape)
        })

        best.push(ways.min_by(way => way.0) else (0, (0, 0, 0)))
      }
    }
  }

  var found = List<Column>(), b = base.size, m = mine.size, t = theirs.size
  while b + m + t > 0 {
    shape = best[b * plane + m * row + t].1
    found.push(last_column(base[..b], mine[..m], theirs[..t], shape))
    (b, m, t) = (b - shape.0, m - shape.1, t - shape.2)
  }

  found.reversed()
}

fn last_column(base: [Token], mine: [Token], theirs: [Token], shape: Shape) -> Column {
  Column {
    base: base.last_items(shape.0).first(),
    mine: mine.last_items(shape.1).first(),
    theirs: theirs.last_items(shape.2).first(),
  }
}

// Each side was made from the original, so that likeness counts for more than the one between them.
fn Column.cost(self) -> Int {
  are_unrelated = @base is none and @mine?.text != @theirs?.text
  between = if are_unrelated {
    distance(@mine, none) + distance(none, @theirs)
  } else {
    distance(@mine, @theirs)
  }

  2 * distance(@base, @mine) + 2 * distance(@base, @theirs) + between
}

// Any replacement costs less than a removal and an addition, or it could slip past the other side's
// change to the same word.
fn distance(one: Token?, other: Token?) -> Int {
  match (one, other) {
    (none, none) => 0
    (none, _) | (_, none) => 80
    (some(a), some(b)) => {
      other_neighbors = [a.context.left != b.context.left, a.context.right != b.context.right]
      replacement_cost(
        a.is_word == b.is_word,
        a.context.host == b.context.host,
        a.text == b.text,
        a.is_like(b),
      ) + other_neighbors.count(differs => differs)
    }
  }
}

// The same mark beside another word is barely closer than a different one, since every sentence has
// a full stop.
table replacement_cost(same_kind: Bool, same_host: Bool, same_text: Bool, is_like: Bool) -> Int {
  false | _     | _     | _     => 150
  true  | false | false | _     => 130
  true  | false | true  | _     => 129
  true  | true  | false | false => 90
  true  | true  | false | true  => 60
  true  | true  | true  | _     => 0
}
