import ./paragraphs

fn shown(base: Str, mine: Str, theirs: Str) -> Text? {
  (b, m, t) = (paragraphs.split(base), paragraphs.split(mine), paragraphs.split(theirs))
  found = try columns(tokens.split(b[0]), tokens.split(m[0]), tokens.split(t[0]))
  found
    .map(
      column => [column.base, column.mine, column.theirs]
        .map(token => token?.text else "")
        .join("/")
    )
    .join(" ")
}

test "a word is lined up with its new spelling, and a change that both made with itself" {
  expect shown("harbor", "old harbour", "harbor,") == "/old/ harbor/harbour/harbor //,"
  expect shown("boat", "old ship", "old boat") == "/old/old boat/ship/boat"
}

test "a long stretch is only given up on if both sides changed it" {
  (base, other) = ("rain ".repeat(200), "snow ".repeat(200))
  expect shown(base, each(base, other), other) is not none
  expect shown(base, "hail ".repeat(200), other) is none
}

type Word = rain | rains | snow | hail
type Words = List<Word> where 1 <= it.size <= 8

test "the columns hold each version, in order" (versions: [Words; 3]) {
  found = versions.map(words => paragraphs.split(words.map(word => word.name).join(" "))[0])
  (base, mine, theirs) = (tokens.split(found[0]), tokens.split(found[1]), tokens.split(found[2]))
  lined_up = columns(base, mine, theirs) else panic("they're short")
  expect lined_up.filter_map(column => column.base) == base
  expect lined_up.filter_map(column => column.mine) == mine
  expect lined_up.filter_map(column => column.theirs) == theirs
}
