// Works out which paragraph of each kept file a variant's paragraphs came from.
import diff
import ./documents { Document, Kept }
import ./likeness { Sample }
import ./ordering { Match, Place }
import ./paragraphs { Paragraph }

// Realigning compares each two paragraphs of a stretch, so this allows about 100 in each file.
const most_comparisons = 10_000

// A paragraph of one of the originals.
pub data Source { file: Frozen<Document>, at: Size }

// For each of a variant's paragraphs, which paragraph of a kept file it came from, and whether it's
// still in that file's order. For each of that file's, `made` has those that came from it, and
// `holders` has the one that's still in its place, in any kept file's wording.
pub data Trace {
  file: Frozen<Document>,
  sources: List<Size?>,
  in_place: List<Bool>,
  made: List<List<Size>>,
  holders: List<Size?>,
}

// `editors` traces the working chapter to each original, if the variant has a paragraph of its own.
pub data Traces { working: Trace, originals: List<Trace>, editors: List<Trace> }

pub fn Traces.new(variant: Document, kept: Kept) -> Traces {
  own = positions_where(variant, paragraph => not kept.has(paragraph))
  var traces = Traces {
    working: Trace(kept.working, variant),
    originals: kept.originals.map(original => Trace(original, variant)),
    editors: if own.is_empty() {
      []
    } else {
      kept.originals.map(original => trace_editor(kept.working, original))
    },
  }

  traces.hold_other_wordings(variant)
  for edit original in traces.originals {
    original.follow_words(variant, own)
    original.drop_isolated(variant, own)
    original.follow_places(variant, own)
  }

  traces.follow_originals(variant, own)
  traces.working.follow_words(variant, own)
  traces.drop_lookalikes(variant)
  for at in traces.working.loose(variant, own) {
    if traces.replaced_by(at) is some(source) { traces.working.pair(at, source) }
  }

  traces
}

fn positions_where(file: Document, is_wanted: fn(Paragraph) -> Bool) -> List<Size> {
  List.filled_by(file.paragraphs.size, at => Size(at)).filter(at => is_wanted(file.paragraphs[at]))
}

// Other traces go by this one, so it takes more to count a paragraph as moved, and less to find one
// in its place.
fn trace_editor(working: Document, original: Frozen<Document>) -> Trace {
  own = positions_where(working, paragraph => not original.has(paragraph))
  var traced = Trace(original, working)
  traced.follow_words(working, own, finds_rewrites: true)
  traced.drop_isolated(working, own)
  traced.drop_doubtful_moves(working, own)
  traced.follow_places(working, own)
  traced
}

// A paragraph of the working chapter, and the original's that it's the editor's wording of. If the
// editor rewrote some as more or fewer, it's a guess.
data Link { mine: Size, authors: Size, is_guess: Bool = false }

// Whether only their place links the two, while the variant has something much like the author's.
fn Link.is_belied(self, variant: Document, working: Document, original: Document) -> Bool {
  authors = original.sample(@authors)
  not authors.has_like_words(working.sample(@mine))
    and original.counterpart(@authors, variant, near: @mine) is some(found)
    and authors.is_much_like(variant.sample(found))
}

// A variant that has a paragraph in one kept file's wording has the other files' versions of it
// too.
fn Traces.hold_other_wordings(edit self, variant: Document) {
  links = @editors.map(editor => editor.links(@working.file))
  for which, found in links {
    for link in found {
      if @originals[which].holders[link.authors] is some(at) { @working.hold(at, link.mine) }
    }
  }

  // The variant must have every part, and a wrong guess here could make an edit to a paragraph that
  // the editor cut pass for a new one.
  for which, found in links {
    lacked = found.filter(
      link => link.is_guess
        or @working.holders[link.mine] is none
        or link.is_belied(variant, @working.file, @originals[which].file)
    )
    partial = Set.of(lacked.map(link => link.authors))
    for link in found {
      if not partial.has(link.authors) and @working.holders[link.mine] is some(at) {
        @originals[which].hold(at, link.authors)
      }
    }
  }
}

// Those that the editor rewrote past all likeness are linked in order, within their place. One that
// the editor joined to another has no link, since it's the wording of both.
fn Trace.links(self, working: Document) -> List<Link> {
  var found = List<Link>()
  for mine, source in @sources {
    authors = (source else @split_from(working, mine)) else continue
    if not @joins(working.sample(mine), authors) { found.push(Link { mine, authors }) }
  }

  places = @places(working, _ => true)
  own = positions_where(working, paragraph => not @file.has(paragraph))
  untraced = @loose(working, own).filter(at => @sources[at] is none)
  for run in untraced.chunks_by(at => places[at]) {
    gone = places[run[0]].inside().filter(at => not @is_used(at))
    if gone.is_empty() { continue }
    for at in 0..max(run.size, gone.size) {
      found.push(Link {
        mine: run[min(at, run.size - 1)],
        authors: gone[min(at, gone.size - 1)],
        is_guess: run.size != gone.size,
      })
    }
  }

  found
}

// Whether a paragraph that was made from `source` also has one of its neighbors.
fn Trace.joins(self, made: Sample, source: Size) -> Bool {
  @beside(source).any(
    other => not @is_used(other)
      and @file.sample(other).is_surely_piece_of(made, @file.sample(source))
  )
}

fn Trace.beside(self, source: Size) -> List<Int> {
  [source - 1, source + 1].filter(other => 0 <= other < @made.size)
}

// An edit to a paragraph of the author's belongs to the editor's version of that one, though
// another of the editor's may look a little more like it.
fn Traces.follow_originals(edit self, variant: Document, own: [Size]) {
  working = @working.file
  for which, editor in @editors {
    for at in own {
      authors = @originals[which].sources[at] else continue
      ([_], [mine]) = (@originals[which].made[authors], editor.made[authors]) else continue
      is_free = @working.sources[at] is none
        and not @working.is_used(mine)
        and not variant.has(working.paragraphs[mine])
      if is_free
          and not (variant.counterpart(at, working, near: mine) is some(found)
            and variant.sample(at).clearly_prefers(working.sample(found), working.sample(mine))) {
        @working.pair(at, mine)
      }
    }
  }
}

// If the originals don't tie a paragraph to the editor's that it looks like, it's only a version of
// that one if it stands in the same place.
fn Traces.drop_lookalikes(edit self, variant: Document) {
  if @editors.all(editor => editor.file.is_empty()) { return }
  var doubtful = Map<Size, Size>()
  for at in positions_where(variant, paragraph => not @working.file.has(paragraph)) {
    source = @working.sources[at] else continue
    if @working.holders[source] != at and not @originals_allow(at, source) { doubtful[at] = source }
  }

  if doubtful.is_empty() { return }
  places = @working.places(variant, at => not doubtful.has(at))
  for at, source in doubtful {
    is_edit = places[at].has(source) and variant.sample(at).is_like(@working.file.sample(source))
    if not is_edit { @working.unpair(at) }
  }
}

// Whether an original has the passage of the working chapter's `source`, and no other paragraph of
// the variant came from that instead.
fn Traces.originals_allow(self, at: Size, source: Size) -> Bool {
  for which, editor in @editors {
    original = @originals[which]
    is_allowed = if editor.sources[source] is some(authors) {
      original.sources[at] == authors or not original.is_used(authors)
    } else {
      editor.split_from(@working.file, source) is not none
        or editor.excerpt_for(@working.file, source) is not none
    }

    if is_allowed { return true }
  }

  false
}

// Finds the working chapter's paragraph that the variant's replaces, however unlike they are. It's
// never one that the editor added, since the variant may have added its own in the same place.
fn Traces.replaced_by(self, at: Size) -> Size? {
  which = @originals.find_where(original => original.sources[at] is not none) else {
    place = try @working.lone_gap(at)
    return if @is_cut(place) { place } else { none }
  }

  authors = try @originals[which].sources[at]
  if @editors[which].made[authors] is [edited] and not @working.is_used(edited) { return edited }
  place = try @working.lone_gap(at)
  if @editors[which].sources[place] is none { place } else { none }
}

// Whether the variant lacks this paragraph of the working chapter. If the original lacks it too,
// then the variant is just older than the working chapter.
pub fn Traces.is_cut(self, at: Size) -> Bool {
  if @working.is_used(at) { return false }
  @originals.is_empty() or @originals.any(original => {
    @working.file.counterpart(at, original.file, near: at) is some(source)
      and not original.is_used(source)
  })
}

// Traces just the paragraphs that are unchanged and in order.
fn Trace.new(file: Frozen<Document>, variant: Document) -> Trace {
  var traced = Trace {
    file,
    sources: List.filled(variant.paragraphs.size, none),
    in_place: List.filled(variant.paragraphs.size, false),
    made: List.filled(file.paragraphs.size, []),
    holders: List.filled(file.paragraphs.size, none),
  }

  for item in diff.items(letters_of(file), letters_of(variant)) {
    if item is :same(source, at) {
      traced.hold(at, source)
      traced.in_place[at] = true
    }
  }

  traced
}

// One that holds several in a row is traced to the last, so that what follows it comes after them
// all.
fn Trace.hold(edit self, at: Size, source: Size) {
  if @holders[source] is not none or @in_place[at] { return }
  @holders[source] = at
  if @sources[at] is none or @sources[at] == source - 1 { @pair(at, source) }
}

// Traces each other paragraph to the one that's most like it, unless their places say otherwise.
// `own` has the positions of those that no kept file has.
fn Trace.follow_words(edit self, variant: Document, own: [Size], finds_rewrites: Bool = false) {
  untraced = own.filter(at => @sources[at] is none)
  var next = 0
  for at, paragraph in variant.paragraphs {
    if @sources[at] is none
        and variant.counterpart(at, @file, near: next) is some(found)
        and (@file.has(paragraph) or not @is_held_from(variant, at, found)) {
      @pair(at, found)
    }

    if @sources[at] is some(source) { next = source + 1 }
  }

  if untraced.is_empty() { return }
  unsure = untraced.filter(
    at => not (@sources[at] is some(source)
      and variant.sample(at).is_much_like(@file.sample(source)))
  )
  @realign(variant, unsure, finds_rewrites)
  @drop_false_moves(variant, untraced)
}

// Lines these paragraphs up, in order, with those that the file has in their place. Unless it
// `finds_rewrites`, it only mends matches, and doesn't pair two that have none.
fn Trace.realign(edit self, variant: Document, unsure: [Size], finds_rewrites: Bool) {
  ignored = Set.of(unsure)
  places = @places(variant, at => not ignored.has(at))
  for run in unsure.chunks_by(at => places[at]) {
    inside = places[run[0]].inside()
    if run.size * inside.size > most_comparisons { continue }
    is_lone = run.size == 1 and inside.size == 1
    var matches = List<Match>()
    for at in run {
      for _, source in reverse inside {
        (made, from) = (variant.sample(at), @file.sample(source))
        if (is_lone or made.is_like(from) or made.has_like_words(from))
            and (finds_rewrites or @sources[at] is not none or @is_used(source))
            and not @belong_elsewhere(variant, at, source) {
          matches.push(Match { at, source, likeness: made.closeness(from) })
        }
      }
    }

    for found in ordering.unmoved(matches) { @pair(found.at, found.source) }
  }
}

// Whether either of these two has a match that's clearly better than the other.
fn Trace.belong_elsewhere(self, variant: Document, at: Size, source: Size) -> Bool {
  (made, from) = (variant.sample(at), @file.sample(source))
  @holders[source] is not none
    or variant.has(@file.paragraphs[source])
    or @made[source].any(other => from.clearly_prefers(variant.sample(other), made))
    or (@sources[at] is some(found) and made.clearly_prefers(@file.sample(found), from))
}

// Nothing was moved from a place where the variant has another version of it, unless it was split.
fn Trace.drop_false_moves(edit self, variant: Document, own: [Size]) {
  places = @places(variant, _ => true)
  for at in own {
    source = @sources[at] else continue
    if places[at].has(source) { continue }
    (sample, whole) = (variant.sample(at), @file.sample(source))
    if @made[source].any(
      other => places[other].has(source)
        and not sample.is_surely_piece_of(whole, variant.sample(other))
    ) {
      @unpair(at)
    }
  }
}

fn Trace.drop_doubtful_moves(edit self, variant: Document, own: [Size]) {
  places = @places(variant, _ => true)
  for at in own {
    if @doubtful_source(variant, at) is some(source) and not places[at].has(source) { @unpair(at) }
  }
}

// An original of a whole book has lines in other chapters that look like this one's.
fn Trace.drop_isolated(edit self, variant: Document, own: [Size]) {
  if @made.size <= @sources.size { return }
  for at in own {
    source = @doubtful_source(variant, at) else continue
    if not @beside(source).any(other => @is_used(other)) { @unpair(at) }
  }
}

// This paragraph's source, if they may only be alike by chance.
fn Trace.doubtful_source(self, variant: Document, at: Size) -> Size? {
  source = try @sources[at]
  if variant.sample(at).may_match_by_chance(@file.sample(source)) { source } else { none }
}

// A paragraph that the variant still has wasn't edited into this one, however alike they are. But
// one that's longer than its holder may have been split into the two.
fn Trace.is_held_from(self, variant: Document, at: Size, source: Size) -> Bool {
  holder = @holders[source] else return false
  not variant.sample(at).is_surely_piece_of(@file.sample(source), variant.sample(holder))
}

// One paragraph of the variant's own, in the place of just one that it lacks, came from that one.
fn Trace.follow_places(edit self, variant: Document, own: [Size]) {
  for at in @loose(variant, own) {
    if @lone_gap(at) is some(source) { @pair(at, source) }
  }
}

// Where each of the variant's paragraphs stands, going by the sources of those that `counts`.
fn Trace.places(self, variant: Document, counts: fn(Size) -> Bool) -> List<Place> {
  var matches = List<Match>()
  for at, found in @sources {
    if found is some(source) and counts(at) {
      likeness = if @holders[source] == at {
        1.0
      } else {
        variant.sample(at).closeness(@file.sample(source))
      }

      matches.push(Match { at, source, likeness })
    }
  }

  ordering.places(matches, @sources.size, @made.size)
}

fn letters_of(file: Document) -> List<List<u8>> {
  file.paragraphs.map(paragraph => paragraph.letters)
}

pub fn Trace.source_of(self, at: Size) -> Source? { Source { file: @file, at: try @sources[at] } }

pub fn Trace.is_used(self, source: Size) -> Bool {
  not @made[source].is_empty() or @holders[source] is not none
}

// The variant's own paragraphs that have no source to themselves, and weren't split off another.
fn Trace.loose(self, variant: Document, own: [Size]) -> List<Size> {
  own.filter(at => {
    not (@sources[at] is some(source) and @made[source].size == 1)
      and @split_from(variant, at) is none
  })
}

// Finds a neighbor's source that this paragraph of the variant is a piece of.
pub fn Trace.split_from(self, variant: Document, at: Size) -> Size? {
  (above, below) = @traced_neighbors(at)
  for neighbor in [above, below] {
    if neighbor is some(rest)
        and @sources[rest] is some(whole)
        and variant.sample(at).is_piece_of(@file.sample(whole), variant.sample(rest))
        and not @is_held_from(variant, at, whole) {
      return whole
    }
  }

  none
}

// Finds this paragraph inside a much longer one, next to its neighbors' sources, and returns that
// part of it. The longer one was split into many, or its file marks no paragraphs.
pub fn Trace.excerpt_for(self, variant: Document, at: Size) -> Paragraph? {
  (above, below) = @traced_neighbors(at)
  first = if above is some(neighbor) { (try @sources[neighbor]) + 1 } else { 0 }
  last = if below is some(neighbor) { (try @sources[neighbor]) - 1 } else { @made.size - 1 }
  size = variant.paragraphs[at].letters.size
  for whole in Set.of([first, last]) {
    if 0 <= whole < @made.size
        and not @is_used(whole)
        and variant.sample(at).find_in(@file.sample(whole)) is some(start) {
      return @file.paragraphs[whole].excerpt(start - size, start + 2 * size)
    }
  }

  none
}

// The nearest paragraph on each side that has a source.
fn Trace.traced_neighbors(self, at: Size) -> (Size?, Size?) {
  above = @sources[..at].find_last_where(source => source is not none)
  below =
    @sources[at + 1..].find_where(source => source is not none).map(offset => Size(at + 1 + offset))
  (above, below)
}

// Finds the only paragraph between the sources of this one's neighbors, if nothing came from it.
fn Trace.lone_gap(self, at: Size) -> Size? {
  start = if at == 0 { 0 } else { (try @sources[at - 1]) + 1 }
  end = if at + 1 == @sources.size { @made.size } else { try @sources[at + 1] }
  if end == start + 1 and not @is_used(start) { start } else { none }
}

fn Trace.pair(edit self, at: Size, source: Size) {
  @unpair(at)
  @sources[at] = source
  @made[source].push(at)
}

fn Trace.unpair(edit self, at: Size) {
  if @sources[at].take() is some(former) { @made[former].retain(other => other != at) }
}
