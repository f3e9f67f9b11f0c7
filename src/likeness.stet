// Finds the paragraph that another is an edited version of, by the pairs of words that they share.
// It only groups files and traces edits. Whether a variant may be swept never rests on it.
import fnv
import unicode
import ./paragraphs { Paragraph }

const least_likeness = 1.0 / 3.0

// This many letters are seldom the same by chance.
const phrase_size = 12
const phrases_tried = 12

// The hash of two neighboring words, whatever their case and punctuation.
pub type Pair = u32

// `pairs` has each paragraph's pairs, and `places` has each pair with its paragraph, in order.
pub type Index { pairs: List<List<Pair>>, places: List<(Pair, Size)> }

pub fn Index.new(found: [Paragraph]) -> Index {
  pairs = found.map(paragraph => pairs_of(paragraph.text()))
  var places = List<(Pair, Size)>()
  for at, held in pairs {
    for pair in held { places.push((pair, at)) }
  }

  places.sort_by_int(place => Int(place.0))
  Index { pairs, places }
}

// Finds the paragraph in `other` that's most like this one's paragraph `at`, if a third of their
// pairs are shared. Of several that are equally alike, it's the one closest to `near`.
pub fn Index.counterpart(self, at: Size, other: Index, near: Int) -> Size? {
  var shared = Map<Size, Int>()
  for pair in @pairs[at] {
    for (next, holder) in other.places[other.places.partition_point(place => place.0 < pair)..] {
      if next != pair { break }
      shared.increment(holder)
    }
  }

  alike = shared.filter_map((holder, count) => {
    likeness = share_of(count, @pairs[at], other.pairs[holder])
    if likeness >= least_likeness { some((holder, likeness)) } else { none }
  })

  (try alike.min_by(((holder, likeness)) => (-likeness, (holder - near).abs()))).0
}

fn share_of(count: Int, one: [Pair], other: [Pair]) -> F64 {
  F64(2 * count) / F64(one.size + other.size)
}

// A paragraph, as far as likeness goes.
pub type Sample { letters: [u8], pairs: [Pair] }

pub fn Index.sample(self, at: Size, letters: [u8]) -> Sample {
  Sample { letters, pairs: @pairs[at] }
}

pub fn Sample.is_like(self, other: Sample) -> Bool {
  share_of(@pairs.count(pair => other.has(pair)), @pairs, other.pairs) >= least_likeness
}

// Whether this is mostly text that `whole` has and `rest` doesn't, as when `whole` was split into
// the two. A short piece is too unlike the whole to be its counterpart.
pub fn Sample.is_piece_of(self, whole: Sample, rest: Sample) -> Bool {
  2 * @pairs.count(pair => whole.has(pair) and not rest.has(pair)) >= @pairs.size
    or (whole.letters.contains(@letters) and not rest.letters.contains(@letters))
}

// About where this starts among the letters of a longer paragraph, if that has half of it word for
// word. Pairs won't do here, since a whole chapter has most of the common ones.
pub fn Sample.find_in(self, whole: Sample) -> Int? {
  var starts = List<Int>()
  places = max(@letters.size - phrase_size + 1, 1)
  step = places.ceil_div(phrases_tried)
  for at in 0..places by step {
    if whole.letters.find_bytes(@letters[at..].first_items(phrase_size)) is some(found) {
      starts.push(found - at)
    }
  }

  if 2 * starts.size < places.ceil_div(step) { return none }
  starts.sorted().get(starts.size / 2)
}

fn Sample.has(self, pair: Pair) -> Bool {
  @pairs.get(@pairs.partition_point(held => held < pair)) == pair
}

// The first and last words are also paired with nothing, so that even one word can be matched.
fn pairs_of(text: Str) -> List<Pair> {
  words = unicode.split_where(spaced(unicode.lower(text)), is_between_words)
  var pairs = List<Pair>(), previous: u32 = 0
  for word in words.filter(word => not word.is_empty()) {
    hash = fnv.hash_32(word)
    pairs.push((previous *% 31) +% hash)
    previous = hash
  }

  pairs.push(previous *% 31)
  pairs.sort()
  pairs.dedup()
  pairs
}

fn is_between_words(c: Char) -> Bool { not unicode.is_letter(c) and not unicode.is_digit(c) }

// Makes a word of each Chinese or Japanese character.
fn spaced(text: Str) -> Text {
  var apart = ""
  for c in text.chars {
    apart.push_char(c)
    if paragraphs.is_unspaced(c) { apart.push(' ') }
  }

  apart
}
