// The record of which paragraph came from which, and what can be read from it.
part of tracing

// A paragraph of one of the originals.
pub data Source { file: Frozen<Document>, at: Size }

// Reads one file as an edited copy of another. In its methods, `at` is the position of a paragraph
// in `edited`, and `source` is that of one in `base`.
pub data Trace {
  edited: read Document,
  base: Frozen<Document>,
  own: List<Size>,         // the paragraphs whose wording is the edited file's own
  sources: List<Size?>,    // for each `at`, the source that it came from
  in_place: List<Bool>,    // for each `at`, whether it's unchanged and in the base's order
  made: List<List<Size>>,  // for each source, the paragraphs that came from it
  holders: List<Size?>,    // for each source, the one that has it in place, in any kept wording
}

// Traces just the paragraphs that are unchanged and in order.
fn Trace.new(edited: Document, base: Frozen<Document>, own: [Size]) -> Trace {
  var traced = Trace {
    edited,
    base,
    own,
    sources: List.filled(edited.paragraphs.size, none),
    in_place: List.filled(edited.paragraphs.size, false),
    made: List.filled(base.paragraphs.size, []),
    holders: List.filled(base.paragraphs.size, none),
  }

  for item in diff.items(letters_of(base), letters_of(edited)) {
    if item is :same(source, at) {
      traced.hold(at, source)
      traced.in_place[at] = true
    }
  }

  traced
}

fn letters_of(file: Document) -> List<List<u8>> {
  file.paragraphs.map(paragraph => paragraph.letters)
}

fn Trace.pair(edit self, at: Size, source: Size) {
  @unpair(at)
  @sources[at] = source
  @made[source].push(at)
}

fn Trace.unpair(edit self, at: Size) {
  if @sources[at].take() is some(former) { @made[former].retain(other => other != at) }
}

// One that holds several in a row is traced to the last, so that what follows it comes after them
// all.
fn Trace.hold(edit self, at: Size, source: Size) {
  if @holders[source] is not none or @in_place[at] { return }
  @holders[source] = at
  if @sources[at] is none or @sources[at] == source - 1 { @pair(at, source) }
}

pub fn Trace.source_of(self, at: Size) -> Source? { Source { file: @base, at: try @sources[at] } }

pub fn Trace.is_used(self, source: Size) -> Bool {
  not @made[source].is_empty() or @holders[source] is not none
}

// A paragraph that the edited file still has wasn't edited into this one, however alike they are.
// But one that's longer than its holder may have been split into the two.
fn Trace.is_held_from(self, at: Size, source: Size) -> Bool {
  holder = @holders[source] else return false
  not @edited.sample(at).is_surely_piece_of(@base.sample(source), @edited.sample(holder))
}

// Those of these paragraphs that have a source, and pass this test with it.
fn Trace.matched_where(self, positions: [Size], passes: fn(Size, Size) -> Bool) -> List<Size> {
  positions.filter(at => @sources[at] is some(source) and passes(at, source))
}

// Where each paragraph stands in the base, going by the sources of the others.
fn Trace.places(self, ignoring: [Size] = []) -> List<Place> {
  ignored = Set.of(ignoring)
  var matches = List<Match>()
  for at, found in @sources {
    if found is some(source) and not ignored.has(at) {
      likeness = if @holders[source] == at {
        1.0
      } else {
        @edited.sample(at).closeness(@base.sample(source))
      }

      matches.push(Match { at, source, likeness })
    }
  }

  ordering.places(matches, @sources.size, @made.size)
}

// The edited file's own paragraphs that have no source to themselves, and weren't split off
// another.
fn Trace.loose(self) -> List<Size> {
  @own.filter(at => {
    not (@sources[at] is some(source) and @made[source].size == 1) and @split_from(at) is none
  })
}

// Finds the only paragraph between the sources of this one's neighbors, if nothing came from it.
fn Trace.lone_gap(self, at: Size) -> Size? {
  start = if at == 0 { 0 } else { (try @sources[at - 1]) + 1 }
  end = if at + 1 == @sources.size { @made.size } else { try @sources[at + 1] }
  if end == start + 1 and not @is_used(start) { start } else { none }
}

// Finds a neighbor's source that this paragraph of the edited file is a piece of.
pub fn Trace.split_from(self, at: Size) -> Size? {
  (above, below) = @traced_neighbors(at)
  for neighbor in [above, below] {
    if neighbor is some(rest)
        and @sources[rest] is some(whole)
        and @edited.sample(at).is_piece_of(@base.sample(whole), @edited.sample(rest))
        and not @is_held_from(at, whole) {
      return whole
    }
  }

  none
}

// Finds this paragraph inside a much longer one, next to its neighbors' sources, and returns that
// part of it. The longer one was split into many, or its file marks no paragraphs.
pub fn Trace.excerpt_for(self, at: Size) -> Paragraph? {
  (above, below) = @traced_neighbors(at)
  first = if above is some(neighbor) { (try @sources[neighbor]) + 1 } else { 0 }
  last = if below is some(neighbor) { (try @sources[neighbor]) - 1 } else { @made.size - 1 }
  size = @edited.paragraphs[at].letters.size
  for whole in Set.of([first, last]) {
    if 0 <= whole < @made.size
        and not @is_used(whole)
        and @edited.sample(at).find_in(@base.sample(whole)) is some(start) {
      return @base.paragraphs[whole].excerpt(start - size, start + 2 * size)
    }
  }

  none
}

// The nearest paragraph on each side that has a source.
fn Trace.traced_neighbors(self, at: Size) -> (Size?, Size?) {
  above = @sources[..at].find_last_where(source => source is not none)
  below =
    @sources[at + 1..].find_where(source => source is not none).map(offset => Size(at + 1 + offset))
  (above, below)
}

// The neighbors of `source` that the edited file only has as pieces of this paragraph.
pub fn Trace.joined_into(self, at: Size, source: Size) -> List<Int> {
  @unused_neighbors(source)
    .filter(other => @base.sample(other).is_piece_of(@edited.sample(at), @base.sample(source)))
}

// Whether a paragraph that was made from `source` surely has one of its neighbors too.
fn Trace.surely_joins(self, at: Size, source: Size) -> Bool {
  @unused_neighbors(source)
    .any(other => @base.sample(other).is_surely_piece_of(@edited.sample(at), @base.sample(source)))
}

fn Trace.unused_neighbors(self, source: Size) -> List<Int> {
  @neighbors(source).filter(other => not @is_used(other))
}

fn Trace.neighbors(self, source: Size) -> List<Int> {
  [source - 1, source + 1].filter(other => 0 <= other < @made.size)
}
