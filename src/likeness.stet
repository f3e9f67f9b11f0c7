// Measures how alike two paragraphs are. That only serves to group files and trace edits, and
// whether a variant may be swept never rests on it.
//
// There are three kinds of evidence. Pairs of neighboring words are the usual one, since unrelated
// paragraphs share few. Single words survive a change of order, but are only telling among a few
// paragraphs in one place. Letters find a short text inside a long one.
//
// An Index searches a whole file by pairs. A Sample compares paragraphs that are already in hand,
// and has a section below for each question: whether one is a version of another, which of several
// is the closest, and whether one is a part of another.
import fnv
import unicode
import ./paragraphs { Paragraph }

// A share is the part of two paragraphs' pairs, or of their words, that both have.
const like_share = 1.0 / 3.0
const much_like_share = 2.0 / 3.0
const like_words_share = 0.5

// A tag such as "she said quietly" gives unrelated lines of dialogue this much in common.
const pairs_by_chance = 3
const share_by_chance = 0.5

// Words count for more than pairs, since turning "said Tom" around breaks most of a line's pairs.
const words_to_pairs = 2.0

// The first word counts for only a little beside the rest, so that it settles near ties.
const overlap_to_first_word = 6.0

// This many letters are seldom the same by chance.
const phrase_size = 12

// Each phrase may be looked for in a whole book, so only a few are, spread over the paragraph.
const phrases_tried = 12

// The hash of two neighboring words, whatever their case and punctuation.
pub type Pair = u32

// The hashes of a paragraph's words and pairs. The lists are sorted.
data Hashes { first_word: u32?, words: List<u32>, pairs: List<Pair> }

// `hashes` has each paragraph's, and `places` has each pair with its paragraph, in order.
pub type Index { hashes: List<Hashes>, places: List<(Pair, Size)> }

pub fn Index.new(found: [Paragraph]) -> Index {
  hashes = found.map(paragraph => hashes_of(paragraph.text()))
  var places = List<(Pair, Size)>()
  for at, held in hashes {
    for pair in held.pairs { places.push((pair, at)) }
  }

  places.sort_by_int(place => Int(place.0))
  Index { hashes, places }
}

// Finds the paragraph in `other` that's most like this one's paragraph `at`, if a third of their
// pairs are shared. Of several that are equally alike, it's the one closest to `near`.
pub fn Index.counterpart(self, at: Size, other: Index, near: Int) -> Size? {
  var shared = Map<Size, Int>()
  for pair in @hashes[at].pairs {
    for (next, holder) in other.places[other.places.partition_point(place => place.0 < pair)..] {
      if next != pair { break }
      shared.increment(holder)
    }
  }

  alike = shared.filter_map((holder, count) => {
    likeness = share_of(count, @hashes[at].pairs, other.hashes[holder].pairs)
    if likeness >= like_share { some((holder, likeness)) } else { none }
  })

  (try alike.min_by(((holder, likeness)) => (-likeness, (holder - near).abs()))).0
}

fn share_of(count: Int, one: [u32], other: [u32]) -> F64 {
  F64(2 * count) / F64(max(one.size + other.size, 1))
}

fn is_among(hash: u32, sorted: [u32]) -> Bool {
  sorted.get(sorted.partition_point(held => held < hash)) == hash
}

fn share_between(one: [u32], other: [u32]) -> F64 {
  share_of(one.count(hash => is_among(hash, other)), one, other)
}

// A paragraph, as far as likeness goes.
pub type Sample { letters: [u8], first_word: u32?, words: [u32], pairs: [Pair] }

pub fn Index.sample(self, at: Size, letters: [u8]) -> Sample {
  hashes = @hashes[at]
  Sample { letters, first_word: hashes.first_word, words: hashes.words, pairs: hashes.pairs }
}

fn Sample.has(self, pair: Pair) -> Bool { is_among(pair, @pairs) }

fn Sample.pairs_in(self, other: Sample) -> Int { @pairs.count(pair => other.has(pair)) }

// ---- Is one a version of the other?

// The usual test, and the one that a counterpart passes.
pub fn Sample.is_like(self, other: Sample) -> Bool {
  share_between(@pairs, other.pairs) >= like_share
}

// A looser test, for two that stand in the same place. Their words may be in any order.
pub fn Sample.has_like_words(self, other: Sample) -> Bool {
  share_between(@words, other.words) >= like_words_share
}

// A stricter test, for trusting a match wherever the two stand. If one is over half as long again,
// the shorter may be a part of it, so most of the shorter's pairs will do.
pub fn Sample.is_much_like(self, other: Sample) -> Bool {
  shared = @pairs_in(other)
  (fewer, more) = (min(@pairs.size, other.pairs.size), max(@pairs.size, other.pairs.size))
  may_be_part = 2 * more > 3 * fewer
  share_of(shared, @pairs, other.pairs) > much_like_share or (may_be_part and 2 * shared > fewer)
}

// Whether a match is in doubt, since the two share no more than unrelated lines of dialogue do.
pub fn Sample.may_match_by_chance(self, other: Sample) -> Bool {
  shared = @pairs_in(other)
  shared <= pairs_by_chance
    and share_of(shared, @pairs, other.pairs) <= share_by_chance
    and @first_word != other.first_word
}

// ---- Which of several is the closest?

// From 0 to 1. The first word counts, since lines of dialogue often end alike but seldom start so.
pub fn Sample.closeness(self, other: Sample) -> F64 {
  same_start = if @first_word == other.first_word { 1.0 } else { 0.0 }
  weighted_mean(@overlap(other), same_start, overlap_to_first_word)
}

// Whether this has more of `one` than of `other`, by as much as it takes to be alike at all.
pub fn Sample.clearly_prefers(self, one: Sample, other: Sample) -> Bool {
  @overlap(one) - @overlap(other) >= like_share
}

fn Sample.overlap(self, other: Sample) -> F64 {
  (by_words, by_pairs) = (share_between(@words, other.words), share_between(@pairs, other.pairs))
  weighted_mean(by_words, by_pairs, words_to_pairs)
}

fn weighted_mean(heavy: F64, light: F64, ratio: F64) -> F64 {
  (ratio * heavy + light) / (ratio + 1.0)
}

// ---- Is one a part of the other?

// Whether this is mostly text that `whole` has and `rest` doesn't, as when `whole` was split into
// the two. A short piece is too unlike the whole to be its counterpart.
pub fn Sample.is_piece_of(self, whole: Sample, rest: Sample) -> Bool {
  2 * @pairs.count(pair => whole.has(pair) and not rest.has(pair)) >= @pairs.size
    or (whole.letters.contains(@letters) and not rest.letters.contains(@letters))
}

// A stricter test, for when a lookalike is likelier than a split. Beside `rest`, `whole` must have
// room for over two thirds of this one's letters.
pub fn Sample.is_surely_piece_of(self, whole: Sample, rest: Sample) -> Bool {
  room = whole.letters.size - rest.letters.size
  3 * room > 2 * @letters.size
    and (2 * @pairs_in(whole) > @pairs.size or whole.letters.contains(@letters))
    and @is_piece_of(whole, rest)
}

// About where this starts among the letters of a longer paragraph, if that has half of it word for
// word. Pairs won't do here, since a whole chapter has most of the common ones.
pub fn Sample.find_in(self, whole: Sample) -> Int? {
  var starts = List<Int>()
  places = max(@letters.size - phrase_size + 1, 1)
  step = places.ceil_div(phrases_tried)
  for at in 0..places by step {
    if whole.letters.find_bytes(@letters[at..].first_items(phrase_size)) is some(found) {
      starts.push(found - at)
    }
  }

  if 2 * starts.size < places.ceil_div(step) { return none }
  starts.sorted().get(starts.size / 2)
}

// The first and last words are also paired with nothing, so that even one word can be matched.
fn hashes_of(text: Str) -> Hashes {
  found = unicode.split_where(spaced(unicode.lower(text)), is_between_words)
  words = found.filter(word => not word.is_empty()).map(word => fnv.hash_32(word))
  var pairs = List<Pair>(), previous: u32 = 0
  for word in words {
    pairs.push((previous *% 31) +% word)
    previous = word
  }

  pairs.push(previous *% 31)
  Hashes { first_word: words.first(), words: distinct(words), pairs: distinct(pairs) }
}

fn distinct(take hashes: List<u32>) -> List<u32> {
  hashes.sort()
  hashes.dedup()
  hashes
}

fn is_between_words(c: Char) -> Bool { not unicode.is_letter(c) and not unicode.is_digit(c) }

// Makes a word of each Chinese or Japanese character.
fn spaced(text: Str) -> Text {
  var apart = ""
  for c in text.chars {
    apart.push_char(c)
    if paragraphs.is_unspaced(c) { apart.push(' ') }
  }

  apart
}
