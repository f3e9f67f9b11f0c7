// Finds the paragraph that another is an edited version of, by the pairs of words that they share.
// It only groups files and traces edits. Whether a variant may be swept never rests on it.
import fnv
import unicode
import ./paragraphs { Paragraph }

const least_likeness = 1.0 / 3.0

// This many letters are seldom the same by chance.
const phrase_size = 12
const phrases_tried = 12

// The hash of two neighboring words, whatever their case and punctuation.
pub type Pair = u32

// The hashes of a paragraph's words and pairs. The lists are sorted.
data Hashes { first_word: u32?, words: List<u32>, pairs: List<Pair> }

// `hashes` has each paragraph's, and `places` has each pair with its paragraph, in order.
pub type Index { hashes: List<Hashes>, places: List<(Pair, Size)> }

pub fn Index.new(found: [Paragraph]) -> Index {
  hashes = found.map(paragraph => hashes_of(paragraph.text()))
  var places = List<(Pair, Size)>()
  for at, held in hashes {
    for pair in held.pairs { places.push((pair, at)) }
  }

  places.sort_by_int(place => Int(place.0))
  Index { hashes, places }
}

// Finds the paragraph in `other` that's most like this one's paragraph `at`, if a third of their
// pairs are shared. Of several that are equally alike, it's the one closest to `near`.
pub fn Index.counterpart(self, at: Size, other: Index, near: Int) -> Size? {
  var shared = Map<Size, Int>()
  for pair in @hashes[at].pairs {
    for (next, holder) in other.places[other.places.partition_point(place => place.0 < pair)..] {
      if next != pair { break }
      shared.increment(holder)
    }
  }

  alike = shared.filter_map((holder, count) => {
    likeness = share_of(count, @hashes[at].pairs, other.hashes[holder].pairs)
    if likeness >= least_likeness { some((holder, likeness)) } else { none }
  })

  (try alike.min_by(((holder, likeness)) => (-likeness, (holder - near).abs()))).0
}

fn share_of(count: Int, one: [u32], other: [u32]) -> F64 {
  F64(2 * count) / F64(max(one.size + other.size, 1))
}

fn is_among(hash: u32, sorted: [u32]) -> Bool {
  sorted.get(sorted.partition_point(held => held < hash)) == hash
}

fn share_between(one: [u32], other: [u32]) -> F64 {
  share_of(one.count(hash => is_among(hash, other)), one, other)
}

// A paragraph, as far as likeness goes.
pub type Sample { letters: [u8], first_word: u32?, words: [u32], pairs: [Pair] }

pub fn Index.sample(self, at: Size, letters: [u8]) -> Sample {
  hashes = @hashes[at]
  Sample { letters, first_word: hashes.first_word, words: hashes.words, pairs: hashes.pairs }
}

pub fn Sample.is_like(self, other: Sample) -> Bool {
  share_between(@pairs, other.pairs) >= least_likeness
}

// Whether the two share most of their pairs, or the shorter's if it could be a part of the other.
pub fn Sample.is_much_like(self, other: Sample) -> Bool {
  shared = @pairs.count(pair => other.has(pair))
  (fewer, more) = (min(@pairs.size, other.pairs.size), max(@pairs.size, other.pairs.size))
  3 * shared > fewer + more or (2 * shared > fewer and 2 * more > 3 * fewer)
}

// Whether the two share no more than lines of dialogue do by chance, such as a last "she said".
pub fn Sample.is_barely_like(self, other: Sample) -> Bool {
  shared = @pairs.count(pair => other.has(pair))
  shared <= 3 and share_of(shared, @pairs, other.pairs) <= 0.5 and @first_word != other.first_word
}

pub fn Sample.shares_half_with(self, other: Sample) -> Bool {
  share_between(@words, other.words) >= 0.5
}

// Words count for more than pairs, since turning "said Tom" around breaks most of a line's pairs.
fn Sample.overlap(self, other: Sample) -> F64 {
  (2.0 * share_between(@words, other.words) + share_between(@pairs, other.pairs)) / 3.0
}

// From 0 to 1, for choosing among neighbors. Lines of dialogue often end alike, but seldom start
// so.
pub fn Sample.closeness(self, other: Sample) -> F64 {
  (6.0 * @overlap(other) + if @first_word == other.first_word { 1.0 } else { 0.0 }) / 7.0
}

// Whether this has more of `one` than of `other`, by as much as it takes to be alike at all.
pub fn Sample.clearly_prefers(self, one: Sample, other: Sample) -> Bool {
  @overlap(one) - @overlap(other) >= least_likeness
}

// Whether this is mostly text that `whole` has and `rest` doesn't, as when `whole` was split into
// the two. A short piece is too unlike the whole to be its counterpart.
pub fn Sample.is_piece_of(self, whole: Sample, rest: Sample) -> Bool {
  2 * @pairs.count(pair => whole.has(pair) and not rest.has(pair)) >= @pairs.size
    or (whole.letters.contains(@letters) and not rest.letters.contains(@letters))
}

// A stricter `is_piece_of`, for when a lookalike is likelier than a split. `whole` must also be
// long enough to hold both.
pub fn Sample.is_rest_of(self, whole: Sample, other: Sample) -> Bool {
  3 * (whole.letters.size - other.letters.size) > 2 * @letters.size
    and (2 * @pairs.count(pair => whole.has(pair)) > @pairs.size
      or whole.letters.contains(@letters))
    and @is_piece_of(whole, other)
}

// About where this starts among the letters of a longer paragraph, if that has half of it word for
// word. Pairs won't do here, since a whole chapter has most of the common ones.
pub fn Sample.find_in(self, whole: Sample) -> Int? {
  var starts = List<Int>()
  places = max(@letters.size - phrase_size + 1, 1)
  step = places.ceil_div(phrases_tried)
  for at in 0..places by step {
    if whole.letters.find_bytes(@letters[at..].first_items(phrase_size)) is some(found) {
      starts.push(found - at)
    }
  }

  if 2 * starts.size < places.ceil_div(step) { return none }
  starts.sorted().get(starts.size / 2)
}

fn Sample.has(self, pair: Pair) -> Bool { is_among(pair, @pairs) }

// The first and last words are also paired with nothing, so that even one word can be matched.
fn hashes_of(text: Str) -> Hashes {
  found = unicode.split_where(spaced(unicode.lower(text)), is_between_words)
  words = found.filter(word => not word.is_empty()).map(word => fnv.hash_32(word))
  var pairs = List<Pair>(), previous: u32 = 0
  for word in words {
    pairs.push((previous *% 31) +% word)
    previous = word
  }

  pairs.push(previous *% 31)
  Hashes { first_word: words.first(), words: distinct(words), pairs: distinct(pairs) }
}

fn distinct(take hashes: List<u32>) -> List<u32> {
  hashes.sort()
  hashes.dedup()
  hashes
}

fn is_between_words(c: Char) -> Bool { not unicode.is_letter(c) and not unicode.is_digit(c) }

// Makes a word of each Chinese or Japanese character.
fn spaced(text: Str) -> Text {
  var apart = ""
  for c in text.chars {
    apart.push_char(c)
    if paragraphs.is_unspaced(c) { apart.push(' ') }
  }

  apart
}
