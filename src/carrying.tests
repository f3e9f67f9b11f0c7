// These test merging.stet too, in the way that a take uses it.

fn merged(base: Str, mine: Str, theirs: Str) -> Text? {
  (b, m, t) = (paragraphs.split(base), paragraphs.split(mine), paragraphs.split(theirs))
  match carry_over(b[0], m[0], t[0]) {
    :changed(pieces) => text_of(pieces)
    :already_in => m[0].text()
    :clashes => none
  }
}

// The original, two versions of it, and what they make.
const merges: List<(Text, Text, Text, Text)> = [
  ("the harbor and", "the harbour and", "the harbor, and", "the harbour, and"),
  ("the gray harbor", "the grey harbor", "the gray harbour", "the grey harbour"),
  ("a gray harbor", "a grey harbour", "a gray, harbor", "a grey, harbour"),
  ("the harbor", "the old harbour", "the harbor!", "the old harbour!"),
  ("the boat lay", "the ship lay", "the old boat lay", "the old ship lay"),
  ("the boat lay", "the old ship lay", "the “boat” lay", "the “old ship” lay"),
  ("the boat lay", "the old ship lay", "the boat still lay", "the old ship still lay"),
  ("all nite long", "all night long", "all night, long", "all night, long"),
  ("all nite.", "all night.", "all night long.", "all night long."),
  ("a very big dog", "a very huge dog", "a big dog", "a huge dog"),
  ("a very big red dog", "a red dog", "a very dog", "a dog"),
  ("so, then he", "so, then she", "so then he", "so then she"),
  ("saw the the lamps", "saw the lamps", "saw the lamps go", "saw the lamps go"),
  ("oh no no no", "Oh no no", "oh no no", "Oh no no"),
  ("the boat lay", "the old ship lay", "the old ship, lay", "the old ship, lay"),
  ("so count jump", "so add — dive,", "so — count jump", "so — add — dive,"),
  ("It fell.", "It fell!", "It fell. She left.", "It fell! She left."),
  ("It fell.", "It fell!", "It fell! She left.", "It fell! She left."),
  ("It fell.", "It fell hard.", "It fell. She left.", "It fell hard. She left."),
  ("It fell.", "It fell hard.", "It fell!", "It fell hard!"),
  ("It fell.", "It fell!", "It rose. She left.", "It rose! She left."),
  ("It fell. She left.", "It fell.", "It fell! She left.", "It fell!"),
  ("“Go.”", "‘Go.’", "“Stop.” “Go.”", "“Stop.” ‘Go.’"),
  ("rain — snow", "rain fell — snow", "rain—snow", "rain fell—snow"),
  ("so he jump", "so he jump —", "so he — jumped", "so he — jumped —"),
  ("a very big", "A very very big", "a very very big!", "A very very big!"),
  ("rain — snow", "Rain — snow", "rain—snow", "Rain—snow"),
  ("rain, snow", "rain — snow", "rain fell, snow", "rain fell — snow"),
  ("the rain fall", "The rain fall", "the rainfall", "The rainfall"),
  ("a well-\nknown one", "a well-known one", "a well-\nknown one!", "a well-known one!"),
  ("a well-\nknown one", "a well-known one!", "a well, known one", "a well, known one!"),
  ("春眠不觉晓", "秋眠不觉晓", "春眠，不觉晓", "秋眠，不觉晓"),
]

test "changes to different words and marks are all made, and one that both made is made once" {
  (base, one, other, both) = each(merges)
  expect merged(base, one, other) == both
  expect merged(base, other, one) == both
}

test "a change that's been taken isn't made again" {
  (base, one, other, both) = each(merges)
  expect merged(base, both, each(one, other)) == both
}

test "a sentence can be added beside one that's cut" {
  (base, cut, added) = ("It fell. She left.", "It fell.", "It fell. She left. Hush.")
  expect merged(base, cut, added) == "It fell. Hush."
    and merged(base, added, cut) == "It fell. Hush."
}

test "of two copies of a word, the original's is the one that has the same neighbor" {
  (base, changed, added) = ("He went.", "She went.", "He sat. He went.")
  expect merged(base, changed, added) == "He sat. She went."
  expect merged(base, added, changed) == "He sat. She went."
}

test "different changes to one word, mark or place clash" {
  (base, one, other) = each(
    ("all nite on", "all night on", "all evening on"),
    ("a very big", "a big", "a really big"),
    ("a very big", "a big", "a really huge"),
    ("rain, snow", "rain; snow", "rain: snow"),
    ("rain, snow", "rain snow", "rain and snow"),
    ("the harbor and", "the harbour; and", "the harbor, and"),
    ("the boat and", "the ship; and", "the boat, and"),
    ("the harbor", "the old harbour", "the red harbor"),
    ("the boat", "the old boat", "the old red boat"),
    ("rain, snow", "rain — snow", "rain—snow"),
    ("It fell. She went home.", "It fell.", "It fell. She went straight home."),
    ("It fell.", "It fell?", "It fell! She left."),
    ("It fell. She left.", "It fell.", "It fell. She left!"),
    ("It fell.", "It fell. He sat.", "It fell. She left."),
    ("rain snow", "rain", "snow"),
  )

  expect merged(base, one, other) is none
  expect merged(base, other, one) is none
}

// In the model, each side keeps, respells or replaces each word of the original, and may put a mark
// after it.
type Spelling = same | respelled | replaced

table Mark | text: Str {
  bare     | ""
  comma    | ","
  dash     | " —"
}

data Slot { spelling: Spelling, mark: Mark }

// No two neighbors are both replaced by unlike words, since the texts then may not show which is
// which.
const words: List<List<Text>> = [
  ["rain", "rains", "snow"],
  ["walk", "walked", "walks"],
  ["count", "counts", "add"],
  ["jump", "jumped", "jumps"],
]

fn written(slots: [Slot]) -> Text {
  List
    .filled_by(slots.size, at => "{words[at][Int(slots[at].spelling)]}{slots[at].mark.text}")
    .join(" ")
}

fn picked<T: Equal + Copy>(base: T, take mine: T, take theirs: T) -> T? {
  if mine == base { theirs } else if theirs == base or theirs == mine { mine } else { none }
}

fn modeled(base: [Slot], mine: [Slot], theirs: [Slot]) -> Text? {
  var slots = List<Slot>()
  for at, slot in base {
    slots.push(Slot {
      spelling: try picked(slot.spelling, mine[at].spelling, theirs[at].spelling),
      mark: try picked(slot.mark, mine[at].mark, theirs[at].mark),
    })
  }

  written(slots)
}

test "a merge agrees with a model that knows which word is which" (
  mine: [Slot; 4],
  theirs: [Slot; 4],
) {
  base = [Slot { spelling: :same, mark: :bare }; 4]
  both = modeled(base, mine, theirs)
  expect merged(written(base), written(mine), written(theirs)) == both
  if both is some(text) { expect merged(written(base), text, written(theirs)) == text }
}

table Bit | text: Str {
  no      | "no"
  so      | "so"
  space   | " "
  comma   | ","
  dash    | "—"
  quote   | "“"
  rain    | "雨"
}

fn spelled(bits: [Bit]) -> Text {
  paragraphs.split(bits.map(bit => bit.text).join("") + ".")[0].text()
}

test "if only one side changed anything, or both did the same, that's the result" (
  before: List<Bit>,
  after: List<Bit>,
) {
  (base, changed) = (spelled(before), spelled(after))
  expect merged(base, changed, base) == changed
  expect merged(base, base, changed) == changed
  expect merged(base, changed, changed) == changed
}

// What one side does with a word of the original, and whether it adds another after it.
data Touch { cuts: Bool, adds: Bool }

const adjectives: List<Text> = ["old", "well-known", "grey"]

fn touched(touches: [Touch], additions: [Str]) -> Text {
  var found: List<Text> = ["The"]
  for at, touch in touches {
    if not touch.cuts { found.push(adjectives[at]) }
    if touch.adds { found.push(additions[at]) }
  }

  "{found.join(" ")} boat."
}

test "whatever the editor cut or added, a second merge finds that the variant's words are in" (
  mine: [Touch; 3],
  theirs: [Bool; 3],
) {
  base = touched([Touch { cuts: false, adds: false }; 3], [])
  variant = touched(theirs.map(adds => Touch { cuts: false, adds }), ["Irish", "big", "fast"])
  if merged(base, touched(mine, ["little", "damp", "new"]), variant) is some(once) {
    expect merged(base, once, variant) == once
  }
}

type FewBits = List<Bit> where it.size <= 10

test "however words and marks repeat, a second merge changes nothing" (versions: [FewBits; 3]) {
  (base, mine, theirs) = (spelled(versions[0]), spelled(versions[1]), spelled(versions[2]))
  if merged(base, mine, theirs) is some(once) {
    expect (merged(base, once, theirs) else once) == once
  }
}

test "an addition beside a cut is found again, in any script" {
  (base, mine, theirs, both) = each(
    ("the old boat", "the boat", "the big red old boat", "the big red boat"),
    ("the old boat", "the boat", "the old sea-worn boat", "the sea-worn boat"),
    ("那条旧船", "那条船", "那条旧红船", "那条红船"),
  )
  expect merged(base, mine, theirs) == both and merged(base, both, theirs) == both
}
