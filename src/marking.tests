import ./helpers { with_edits_made, with_edits_undone }

fn mark(variant: Str, base: Str, other: Text?) -> Text {
  show(compare(Line { text: variant }, Line { text: base }, other.map(text => Line { text })))
}

test "words, punctuation and unseen characters are marked" {
  expect mark("She left, at dawn.", "She left at dusk.", none)
    == `She left{+,+} at [-dusk-]{+dawn+}.`
  expect mark("She left.", "She left at dusk.", none) == "She left[- at dusk-]."
  expect mark("Mr\u{a0}Lee", "Mr Lee", none) == `Mr[- -]{+<U+00A0>+}Lee`
}

test "only what's in neither kept file is marked" {
  (original, working) = ("The nite was cold and very dark.", "The night was cold and dark.")
  expect mark("The nite was warm and dark.", working, original)
    == `The nite was [-cold-]{+warm+} and dark.`
  expect mark("The nite was cold and dark.", working, original) == "The nite was cold and dark."
}

table Piece | text: Str {
  word      | "rain"
  accented  | "café"
  space     | " "
  comma     | ","
}

test "both texts can be read back from the marks" (before: List<Piece>, after: List<Piece>) {
  (base, variant) =
    (before.map(piece => piece.text).join(""), after.map(piece => piece.text).join(""))
  marked = mark(variant, base, none)
  expect with_edits_made(marked) == variant
  expect with_edits_undone(marked) == base
}

// One word of a passage. Where the kept files differ on it, the variant follows one or the other.
table Word | base: Str | other: Str | variant: Str {
  the      | "the"     | "the"      | "the"
  had      | "had"     | "had"      | "had"
  as_base  | "night"   | "nite"     | "night"
  as_other | "harbor"  | "harbour"  | "harbour"
}

type Passage = List<Word> where 1 <= it.size <= 8

fn has_marks(variant: [Str], passage: Passage) -> Bool {
  (base, other) = (passage.map(word => word.base), passage.map(word => word.other))
  mark(variant.join(" "), base.join(" "), other.join(" ")) != variant.join(" ")
}

test "a mix of the kept files has no marks, until any one word is dropped or doubled" (
  passage: Passage,
) {
  mix = passage.map(word => word.variant)
  expect not has_marks(mix, passage)
  for at in 0..mix.size {
    expect has_marks(mix[..at] + mix[at + 1..], passage)
    expect has_marks(mix[..=at] + mix[at..], passage)
  }
}

test "a word that only one kept file has isn't marked, wherever the other differences are" {
  (long, short) = ("saw a very dark quay", "saw a dark quay")
  (ours, theirs) = each((long, short), (short, long))
  (start, end) = (each("", ","), each("", ","))
  (our_start, our_end) = (each("So", "Then"), each("too", "again"))
  marked = mark(
    "{our_start}{start} she {theirs} there{end} {our_end}",
    "{our_start} she {ours} there {our_end}",
    "So she {theirs} there too",
  )
  expect marked.contains(" she {theirs} there")
}

// A letter with its accents built in, with them apart, and with those spelled out.
table Letter | whole: Str | apart: Str        | spelled: Str {
  plain      | "n"        | "n"               | "n"
  acute      | "\u{e9}"   | "e\u{301}"        | "e<U+0301>"
  doubled    | "\u{1ec7}" | "e\u{323}\u{302}" | "e<U+0323><U+0302>"
  reordered  | "\u{1ec7}" | "e\u{302}\u{323}" | "e<U+0302><U+0323>"
  cyrillic   | "\u{439}"  | "\u{438}\u{306}"  | "\u{438}<U+0306>"
  tamil      | "\u{b94}"  | "\u{b92}\u{bd7}"  | "\u{b92}<U+0BD7>"
}

data Spelling { letter: Letter, is_apart: [Bool; 2] }
type Spellings = List<Spelling> where 1 <= it.size <= 5

fn written(word: Spellings, side: Int, apart: fn(Letter) -> Str) -> Text {
  word.map(one => if one.is_apart[side] { apart(one.letter) } else { one.letter.whole }).join("")
}

test "separate accents are spelled out just where nothing else tells a change's sides apart" (
  word: Spellings,
) {
  (before, after) = (written(word, 0, one => one.apart), written(word, 1, one => one.apart))
  (taken_out, put_in) = (written(word, 0, one => one.spelled), written(word, 1, one => one.spelled))
  shown = if before == after { after } else { "[-{taken_out}-]\{+{put_in}+}" }
  rest = " by the cafe\u{301}"
  expect mark("A {after}{rest}!", "A {before}{rest}.", none) == "A {shown}{rest}[-.-]\{+!+}"
  expect mark("A {after}s", "A {before}", none) == "A [-{before}-]\{+{after}s+}"
  expect mark("A {after}", "A", none) == "A\{+ {after}+}"
}
