// Works out which paragraph of each kept file a variant's paragraphs came from.
import diff
import ./documents { Document, Kept }
import ./paragraphs { Paragraph }

// A paragraph of one of the originals.
pub data Source { file: Frozen<Document>, at: Size }

// For each of a variant's paragraphs, which paragraph of a kept file it came from, and whether it's
// still in that file's order. For each of that file's, `made` has those that came from it.
pub data Trace {
  file: Frozen<Document>,
  sources: List<Size?>,
  in_place: List<Bool>,
  made: List<List<Size>>,
}

pub data Traces { working: Trace, originals: List<Trace> }

pub fn Traces.new(variant: Document, kept: Kept) -> Traces {
  var traces = Traces {
    working: trace_to(kept.working, variant),
    originals: kept.originals.map(
      original => trace_with_places(original, variant, paragraph => kept.has(paragraph))
    ),
  }

  loose = traces.working.loose(variant, paragraph => kept.has(paragraph))
  if loose.is_empty() { return traces }
  editors = working_to_originals(kept)
  for at in loose {
    if traces.replaced_by(at, editors) is some(source) { traces.working.pair(at, source) }
  }

  traces
}

// Where the working chapter's own paragraphs came from, in each original.
pub fn working_to_originals(kept: Kept) -> List<Trace> {
  kept.originals.map(
    original => trace_with_places(original, kept.working, paragraph => original.has(paragraph))
  )
}

// Finds the working chapter's paragraph that the variant's replaces, however unlike they are. It's
// never one that the editor added, since the variant may have added its own in the same place.
fn Traces.replaced_by(self, at: Size, editors: [Trace]) -> Size? {
  which = @originals.find_where(original => original.sources[at] is not none) else {
    place = try @working.lone_gap(at)
    return if @is_cut(place) { place } else { none }
  }

  authors = try @originals[which].sources[at]
  if editors[which].made[authors] is [edited] and not @working.is_used(edited) { return edited }
  place = try @working.lone_gap(at)
  if editors[which].sources[place] is none { place } else { none }
}

// Whether the variant lacks this paragraph of the working chapter. If the original lacks it too,
// then the variant is just older than the working chapter.
pub fn Traces.is_cut(self, at: Size) -> Bool {
  if @working.is_used(at) { return false }
  @originals.is_empty() or @originals.any(original => {
    @working.file.counterpart(at, original.file, near: at) is some(source)
      and not original.is_used(source)
  })
}

// One paragraph of the variant's own, in the place of just one that it lacks, came from that one.
fn trace_with_places(
  file: Frozen<Document>,
  variant: Document,
  is_kept: fn(Paragraph) -> Bool,
) -> Trace {
  var traced = trace_to(file, variant)
  for at in traced.loose(variant, is_kept) {
    if traced.lone_gap(at) is some(source) { traced.pair(at, source) }
  }

  traced
}

// Goes by the paragraphs' words alone.
fn trace_to(file: Frozen<Document>, variant: Document) -> Trace {
  var sources = List<Size?>.filled(variant.paragraphs.size, none), unchanged = Set<Size>()
  for item in diff.items(letters_of(file), letters_of(variant)) {
    if item is :same(before, after) {
      sources[after] = before
      unchanged.add(before)
    }
  }

  in_place = sources.map(source => source is not none)
  var made = List<List<Size>>.filled(file.paragraphs.size, []), next = 0
  for at, paragraph in variant.paragraphs {
    // A paragraph that's still there unchanged wasn't edited into this one, however alike they are.
    if sources[at] is none
        and variant.counterpart(at, file, near: next) is some(found)
        and (file.has(paragraph) or not unchanged.has(found)) {
      sources[at] = found
    }

    if sources[at] is some(source) {
      made[source].push(at)
      next = source + 1
    }
  }

  Trace { file, sources, in_place, made }
}

fn letters_of(file: Document) -> List<List<u8>> {
  file.paragraphs.map(paragraph => paragraph.letters)
}

pub fn Trace.source_of(self, at: Size) -> Source? { Source { file: @file, at: try @sources[at] } }

pub fn Trace.is_used(self, source: Size) -> Bool { not @made[source].is_empty() }

// The variant's own paragraphs that have no source to themselves, and weren't split off another.
fn Trace.loose(self, variant: Document, is_kept: fn(Paragraph) -> Bool) -> List<Size> {
  var found = List<Size>()
  for at, paragraph in variant.paragraphs {
    if @sources[at] is some(source) and @made[source].size == 1 { continue }
    if not is_kept(paragraph) and @split_from(variant, at) is none { found.push(at) }
  }

  found
}

// Finds a neighbor's source that this paragraph of the variant is a piece of.
pub fn Trace.split_from(self, variant: Document, at: Size) -> Size? {
  (above, below) = @traced_neighbors(at)
  for neighbor in [above, below] {
    if neighbor is some(rest)
        and @sources[rest] is some(whole)
        and variant.sample(at).is_piece_of(@file.sample(whole), variant.sample(rest)) {
      return whole
    }
  }

  none
}

// Finds this paragraph inside a much longer one, next to its neighbors' sources, and returns that
// part of it. The longer one was split into many, or its file marks no paragraphs.
pub fn Trace.excerpt_for(self, variant: Document, at: Size) -> Paragraph? {
  (above, below) = @traced_neighbors(at)
  first = if above is some(neighbor) { (try @sources[neighbor]) + 1 } else { 0 }
  last = if below is some(neighbor) { (try @sources[neighbor]) - 1 } else { @made.size - 1 }
  size = variant.paragraphs[at].letters.size
  for whole in Set.of([first, last]) {
    if 0 <= whole < @made.size
        and not @is_used(whole)
        and variant.sample(at).find_in(@file.sample(whole)) is some(start) {
      return @file.paragraphs[whole].excerpt(start - size, start + 2 * size)
    }
  }

  none
}

// The nearest paragraph on each side that has a source.
fn Trace.traced_neighbors(self, at: Size) -> (Size?, Size?) {
  above = @sources[..at].find_last_where(source => source is not none)
  below =
    @sources[at + 1..].find_where(source => source is not none).map(offset => Size(at + 1 + offset))
  (above, below)
}

// Finds the only paragraph between the sources of this one's neighbors, if nothing came from it.
fn Trace.lone_gap(self, at: Size) -> Size? {
  start = if at == 0 { 0 } else { (try @sources[at - 1]) + 1 }
  end = if at + 1 == @sources.size { @made.size } else { try @sources[at + 1] }
  if end == start + 1 and not @is_used(start) { start } else { none }
}

fn Trace.pair(edit self, at: Size, source: Size) {
  if @sources[at] is some(former) { @made[former].retain(other => other != at) }
  @sources[at] = source
  @made[source].push(at)
}
