type Position = Int where 0 <= it <= 5
type Weight = Int where 1 <= it <= 4
type Drawn = List<(Position, Weight)> where it.size <= 8

// Tries each match both in and out of the chain.
fn best_total(matches: [Match], above: Int) -> F64 {
  first = matches.first() else return 0.0
  without = best_total(matches[1..], above)
  if first.source <= above { return without }
  max(without, first.likeness + best_total(matches[1..], first.source))
}

test "the unmoved matches are in order, and no others that are have more likeness" (drawn: Drawn) {
  matches = List.filled_by(drawn.size, at => Match {
    at,
    source: drawn[at].0,
    likeness: F64(drawn[at].1) / 4.0,
  })

  chain = unmoved(matches)
  for at in 1..chain.size {
    expect chain[at - 1].at < chain[at].at and chain[at - 1].source < chain[at].source
  }

  expect chain.sum(found => found.likeness) == best_total(matches, -1)
}
